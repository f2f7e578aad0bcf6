innings,bowler,batter,delivery,runs,dismissal,out
a1,Zara,Ann,fair,4,,
a1,Zara,Ann,fair,6,,
a1,Zara,Ann,fair,0,bowled,
a1,Zara,Cy,fair,0,run_out,Bob
a2,Ann,Yusuf,fair,4,,
a2,Ann,Yusuf,no_ball,0,,
a2,Ann,Yusuf,fair,0,,
a2,Ann,Yusuf,fair,2,,
a2,Ann,Yusuf,fair,0,,
a2,Ann,Yusuf,fair,0,,
a2,Ann,Yusuf,fair,0,,
a2,Bob,Zara,fair,4,,
b1,Ann,Gus,fair,6,,
b1,Ann,Gus,fair,0,lbw,
b1,Ann,Ida,fair,0,caught,
b2,Gus,Ann,fair,4,,
b2,Gus,Ann,fair,0,,
b2,Gus,Ann,fair,0,,
b2,Gus,Ann,fair,0,,
b2,Gus,Ann,bye,1,,
b2,Gus,Bob,fair,1,,
c1,Zara,Gus,fair,4,,
c1,Zara,Gus,fair,2,,
c1,Zara,Gus,fair,0,,
c1,Zara,Gus,fair,0,,
c1,Zara,Gus,fair,0,,
c1,Zara,Gus,fair,1,,
c2,Gus,Yusuf,fair,6,,
c2,Gus,Yusuf,fair,0,,
