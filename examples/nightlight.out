Seen from ABOVE, the parts side, with the copper showing through.

                      1 1 1 1 1 1 1 1
    1 2 3 4 5 6 7 8 9 0 1 2 3 4 5 6 7
 1  @ . . . . . . . . . . . . . . . @
 2  . +-------A!--------------B . . .   <- short 1
 3  . J . . . |%. . . . . . . : . . .   <- short 1
 4  . : . . . A!. . . . . . . B . . .   <- short 1
 5  . : . . . | . . . . . . . | . . .
 6  . : . . . | . . . Q?-*. . D . . .   <- break 1
 7  . : . . . +-------Q . . -*D?. . .   <- break 1
 8  . : . . . S . . . Q . . . . . . .
 9  . J . . . : . . . | . . . . . . .
10  . +-------S-------+ . . . . . . .
11  @ . . . . . . . . . . . . . . . .

    ? follows a pin of a broken net
    ! follows the path of a short
    % follows a place to cut
    * follows an end of a new bridge

Short 1: VCC (BAT.+ R1.1 R2.1) and SENSE (R1.2 LDR.1 Q1.b) are joined.
  Cut the copper at row 3, column 6 (file line 19, column 12),
    to separate VCC from SENSE.

Break 1: CATHODE is in 2 pieces, (Q1.c) and (LED.k).
  Add a wire bridge from row 6, column 11 (file line 9, column 11)
    to row 7, column 13 (file line 10, column 13).

1 short and 1 break. Don't etch yet.
