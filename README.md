# One Winter, Five Crocks

A woodblock cutaway of five buried crocks, whose cabbages grow veins by the warmth that reaches them.
