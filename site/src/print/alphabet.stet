// The skeleton of each letter, which a nib is drawn along to make a typeface.
//
// A path is a list of strokes, with "|" between them, and a stroke is a list of points "x,y". Here
// y runs up from the baseline: small letters are 10 high, and capitals 14. The pen curves toward a
// point that begins with "~" without touching it, and a point that begins with "=" gets a serif.
//
// There's no comma, because every comma on the table is alive.

pub const cap_height = 14

pub const paths: [(Char, Str); _] = [
  ('A', "=0,0 5,14 =10,0|2,4.5 8,4.5"),
  ('B', "=0,0 =0,14 3.5,14 ~7.5,14 ~7.5,7.5 3.5,7.5|0,7.5 4,7.5 ~8,7.5 ~8,0 4,0 0,0"),
  ('C', "8,14 8,10 ~7,14 4,14 ~-0.5,14 ~-0.5,0 4,0 ~7.5,0 8.3,3.5"),
  ('D', "=0,0 =0,14 3.5,14 ~8.5,14 ~8.5,0 3.5,0 0,0"),
  ('E', "8,3 7.5,0 =0,0 =0,14 7.3,14 7.7,11.4|0,7.3 4.6,7.3"),
  ('F', "=0,0 =0,14 7.2,14 7.6,11.4|0,7 4.6,7"),
  ('G', "8,14 8,10.5 ~7,14 4,14 ~-0.5,14 ~-0.5,0 4,0 ~6.5,0 8,1.5|8,0 =8,6"),
  ('H', "=0,0 =0,14|=8,0 =8,14|0,7.2 8,7.2"),
  ('I', "=0,0 =0,14"),
  ('J', "=5.5,14 5.5,4 ~5.5,0 ~0,0 0,3.2"),
  ('K', "=0,0 =0,14|=8,14 0,5.5|3.4,8.6 =8.5,0"),
  ('L', "=0,14 =0,0 7,0 7.5,3.2"),
  ('M', "=0,0 =0,14 6,1 =12,14 =12,0"),
  ('N', "=0,0 =0,14 8.5,0 =8.5,14"),
  ('O', "4,14 ~-0.5,14 ~-0.5,0 ~8.5,0 ~8.5,14 4,14"),
  ('P', "=0,0 =0,14 3.5,14 ~7.8,14 ~7.8,6.2 3.5,6.2 0,6.2"),
  ('Q', "4,14 ~-0.5,14 ~-0.5,0 ~8.5,0 ~8.5,14 4,14|3.8,2.5 ~5,-3 8.5,-2.8"),
  ('R', "=0,0 =0,14 3.5,14 ~7.6,14 ~7.6,7 3.5,7 0,7|4,7 =8.2,0"),
  ('S', "7,14 7,10.8 ~6,14 3.3,14 ~0,14 ~0,8.4 3.6,7.2 ~7.4,6 ~7.4,0 3.9,0 ~1,0 0,3.4 0,0"),
  ('T', "-0.3,11 0,14 9,14 9.3,11|4.5,14 =4.5,0"),
  ('U', "=0,14 0,5 ~0,0 ~8,0 8,5 =8,14"),
  ('V', "=0,14 4.7,0 =9.4,14"),
  ('W', "=0,14 3.5,0 7,13.5 10.5,0 =14,14"),
  ('X', "=0,14 =8.5,0|=8.5,14 =0,0"),
  ('Y', "=0,14 4.5,6 =9,14|4.5,6 =4.5,0"),
  ('Z', "0,11.4 0.4,14 7.8,14 0,0 7.6,0 8,3"),
  ('a', "0.3,8 ~0.8,10 ~5.5,10 5.5,6.5 =5.5,0|5.5,5.8 ~-0.3,5.6 ~-0.3,0 ~4.2,0 5.5,2.6"),
  ('b', "=0,15 0,0|0,7.4 ~1.4,10 ~6.2,10 ~6.2,0 ~1.4,0 0,2.2"),
  ('c', "5.3,7.8 ~4.8,10 ~-0.4,10 ~-0.4,0 ~4.6,0 5.5,1.8"),
  ('d', "=5.8,15 =5.8,0|5.8,7.4 ~4.4,10 ~-0.4,10 ~-0.4,0 ~4.4,0 5.8,2.6"),
  ('e', "-0.4,5.4 5.6,5.4 ~5.6,10 ~-0.4,10 ~-0.4,0 ~4.6,0 5.6,1.8"),
  ('f', "=1,0 1,11.5 ~1,15 ~4,15 4.4,13.8|-0.5,10 3.8,10"),
  ('g', "5.8,10 5.8,0 ~5.8,-4 ~1,-4 0.2,-2.6|5.8,7.4 ~4.4,10 ~-0.4,10 ~-0.4,0.6 ~4.4,0.6 5.8,3"),
  ('h', "=0,15 =0,0|0,7 ~1.8,10 ~5.8,10 5.8,6.5 =5.8,0"),
  ('i', "-1,10 0,10 =0,0|0,13.2 0,14.2"),
  ('j', "0,10 1,10 1,-1 ~1,-4 -1.2,-4|1,13.2 1,14.2"),
  ('k', "=0,15 =0,0|=5.4,10 0,4|2.4,6.2 =6,0"),
  ('l', "-1,15 0,15 =0,0"),
  ('m', "-1,10 0,10 =0,0|0,7 ~1.6,10 ~5,10 5,6.5 =5,0|5,7 ~6.6,10 ~10,10 10,6.5 =10,0"),
  ('n', "-1,10 0,10 =0,0|0,7 ~1.8,10 ~5.8,10 5.8,6.5 =5.8,0"),
  ('o', "2.8,10 ~-0.4,10 ~-0.4,0 ~6,0 ~6,10 2.8,10"),
  ('p', "-1,10 0,10 =0,-4|0,7.4 ~1.4,10 ~6.2,10 ~6.2,0 ~1.4,0 0,2.4"),
  ('q', "5.8,10 =5.8,-4|5.8,7.4 ~4.4,10 ~-0.4,10 ~-0.4,0 ~4.4,0 5.8,2.6"),
  ('r', "-1,10 0,10 =0,0|0,6 ~1.6,10 ~4,10 4.2,8.6"),
  ('s', "4.7,8 ~4.2,10 ~0,10 ~0,6 2.5,5.1 ~5,4.2 ~5,0 ~0.4,0 -0.1,2.2"),
  ('t', "0.8,13 0.8,2.6 ~0.8,0 ~3.2,0 3.8,1.2|-0.6,10 3.4,10"),
  ('u', "-1,10 0,10 0,3.5 ~0,0 ~4,0 5.8,3|4.8,10 5.8,10 5.8,0 6.5,0"),
  ('v', "=0,10 3,0 =6,10"),
  ('w', "=0,10 2.4,0 4.8,9.6 7.2,0 =9.6,10"),
  ('x', "=0,10 =5.8,0|=5.8,10 =0,0"),
  ('y', "=0,10 3.1,0|=6,10 2.6,-1.6 ~1.8,-4 0,-3.8"),
  ('z', "0,8.2 0.2,10 5.3,10 0,0 5.2,0 5.5,2"),
  ('0', "3,14 ~-0.3,14 ~-0.3,0 ~6.3,0 ~6.3,14 3,14"),
  ('1', "0,11.8 2.5,14 2.5,0|0.3,0 4.6,0"),
  ('2', "0,11 ~0.4,14 ~6,14 ~6,8 0,0 6,0 6.2,2"),
  ('3', "0,12 ~0.6,14 ~5.6,14 ~5.6,7.6 2.2,7.6 ~6,7.6 ~6,0 ~0.6,0 0,2.4"),
  ('4', "=5,0 5,14 -0.4,4 6.8,4"),
  ('5', "5.6,14 0.8,14 0.4,7.6 ~1.6,9 ~6,9 ~6,0 ~0.6,0 0,2.4"),
  ('6', "5.4,13 ~4.6,14 ~0,14 ~0,0 ~6,0 ~6,8.6 ~1.2,8.6 0,6"),
  ('7', "0,12 0.2,14 6,14 2,0"),
  ('8', "3,7.6 ~0.3,7.6 ~0.3,14 ~5.7,14 ~5.7,7.6 3,7.6 ~0,7.6 ~0,0 ~6,0 ~6,7.6 3,7.6"),
  ('9', "0.6,1 ~1.4,0 ~6,0 ~6,14 ~0,14 ~0,5.4 ~4.8,5.4 6,8"),
  ('.', "0,0.1 0,1"),
  (':', "0,0.1 0,1|0,8 0,8.9"),
]
