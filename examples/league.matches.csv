match,overs,wickets,first_side,first_innings,second_side,second_innings
A,2,2,Reds,a1,Blues,a2
B,1,2,Greens,b1,Reds,b2
C,1,2,Greens,c1,Blues,c2
D,1,2,Whites,,Reds,
