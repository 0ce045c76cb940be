fps 24
length 16
beats 0.5 1 1.5 2 2.5 3 3.5 4 4.5 5 5.5 6 6.5 7 7.5 8
beats 8.5 9 9.5 10 10.5 11 11.5 12 12.5 13 13.5 14 14.5 15 15.5

take roof
  at 0 rating 7 framing wide subject 50 55
  at 12 rating 10
take band
  at 0 rating 6 framing medium subject 45 45
  at 6 rating 8
take singer
  at 0 rating 9 framing close subject 48 40
  at 10 rating 6 subject 70 40
take singer-2
  at 0 rating 8 framing close subject 52 38
take drums
  at 0 rating 5 framing medium subject 35 50
  at 9 rating 10

pin roof 0 2              # open on the skyline
unusable singer 6.2 7.4   # the boom is in the picture
unusable drums 13 end
min-shot 1.5
