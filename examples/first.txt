fps 24
length 8
beats 2 4 6
take band
  at 0 rating 8 framing medium subject 50 50
take singer
  at 0 rating 6 framing close subject 50 40
  at 4 rating 10
take drums
  at 0 rating 5 framing full subject 40 50
unusable singer 6.5 end   # the camera stopped early
