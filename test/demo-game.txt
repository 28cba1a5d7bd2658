A steps to (4, 7)
B steps to (4, 1)
A steps to (4, 6)
B steps to (4, 2)
A steps to (4, 5)
B steps to (4, 3)
A steps to (3, 5)
B steps to (4, 4)
A steps to (3, 4)
B steps to (4, 5)
A steps to (3, 3)
B steps to (4, 6)
A steps to (3, 2)
B steps to (4, 7)
A builds above (3, 8), one of 128 legal walls: A +0, B +1
B builds above (2, 2), one of 124 legal walls: A +1, B +0
A steps to (4, 2)
B builds above (4, 2), one of 120 legal walls: A +2, B +0
A builds above (5, 8), one of 117 legal walls: A +0, B +1
B builds left of (5, 2), one of 114 legal walls: A +1, B +0
A builds left of (4, 6), one of 111 legal walls: A +0, B +1
B builds above (0, 2), one of 108 legal walls: A +3, B +0
A builds above (7, 8), one of 106 legal walls: A +0, B +3
B builds above (3, 4), one of 104 legal walls: A +4, B +0
A builds above (4, 6), one of 97 legal walls: A +0, B +4
B builds above (1, 4), one of 90 legal walls: A +4, B +0
A builds above (6, 6), one of 85 legal walls: A +0, B +4
B builds left of (1, 4), one of 80 legal walls: A +4, B +0
A builds left of (7, 4), one of 75 legal walls: A +0, B +4
B builds left of (1, 6), one of 69 legal walls: A +4, B +0
A builds left of (7, 2), one of 64 legal walls: A +0, B +4
B steps to (5, 7)
A steps to (3, 2)
B steps to (6, 7)
A steps to (2, 2)
B steps to (6, 6)
A steps to (2, 3)
B steps to (7, 6)
A steps to (1, 3)
B steps to (8, 6)
A steps to (0, 3)
B steps to (8, 5)
A steps to (0, 4)
B steps to (7, 5)
A steps to (0, 5)
B steps to (7, 4)
A steps to (0, 6)
B steps to (7, 3)
A steps to (0, 7)
B steps to (7, 2)
A steps to (0, 8)
B steps to (7, 1)
A steps to (1, 8)
B steps to (6, 1)
A steps to (1, 7)
B steps to (6, 2)
A steps to (1, 6)
B steps to (6, 3)
A builds above (2, 6), one of 71 legal walls: A +0, B +1
B steps to (6, 4)
A steps to (1, 5)
B steps to (6, 5)
A builds left of (6, 4), one of 65 legal walls: A +0, B +4
B steps to (6, 4)
A steps to (1, 4)
B steps to (6, 3)
A steps to (2, 4)
B steps to (5, 3)
A steps to (3, 4)
B steps to (5, 4)
A steps to (4, 4)
B steps to (3, 4)
A steps to (5, 4)
B steps to (3, 5)
A steps to (5, 3)
B builds above (5, 1), one of 63 legal walls: A +1, B +0
A steps to (5, 2)
B steps to (2, 5)
A steps to (6, 2)
B steps to (1, 5)
A steps to (6, 1)
B steps to (1, 6)
A steps to (7, 1)
B builds above (7, 1), one of 65 legal walls: A +3, B +0
A steps to (6, 1)
B steps to (1, 7)
A steps to (5, 1)
B steps to (1, 8)

   0   1   2   3   4   5   6   7   8

0  ·   ·   ·   ·   ·   ·   ·   ·   ·
                      ━━━ ━━━ ━━━ ━━━
1  ·   ·   ·   ·   ·   A   ·   ·   ·
  ━━━ ━━━ ━━━ ━━━ ━━━ ━━━
2  ·   ·   ·   ·   · ┃ ·   · ┃ ·   ·

3  ·   ·   ·   ·   · ┃ ·   · ┃ ·   ·
      ━━━ ━━━ ━━━ ━━━
4  · ┃ ·   ·   ·   ·   · ┃ · ┃ ·   ·

5  · ┃ ·   ·   ·   ·   · ┃ · ┃ ·   ·
          ━━━ ━━━ ━━━ ━━━ ━━━ ━━━
6  · ┃ ·   ·   · ┃ ·   ·   ·   ·   ·

7  · ┃ ·   ·   · ┃ ·   ·   ·   ·   ·
              ━━━ ━━━ ━━━ ━━━ ━━━ ━━━
8  ·   B   ·   ·   ·   ·   ·   ·   ·

