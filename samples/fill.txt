# A bar of rock, and then a fill: a triplet, four sixteenths and a quarter-note triplet.
1.500 hat
1.500 kick
1.816 hat
2.122 hat
2.124 snare
2.440 hat
2.745 kick
2.756 hat
3.065 hat
3.213 kick
3.377 snare
3.386 hat
3.681 hat
3.986 kick
4.003 snare
4.212 snare
4.432 snare
4.627 kick
4.631 snare
4.770 snare
4.939 snare
5.089 snare
5.246 tom
5.248 kick
5.676 tom
6.082 tom
