innings,bowler,batter,delivery,runs,dismissal,out
1,Zara,Ann,fair,0,,
1,Zara,Ann,fair,0,,
1,Zara,Ann,leg_bye,1,,
1,Zara,Bob,fair,0,,
1,Zara,Bob,fair,0,,
1,Zara,Bob,fair,0,,
1,Yusuf,Ann,fair,4,,
1,Yusuf,Ann,wide,0,,
1,Yusuf,Ann,fair,2,,
1,Yusuf,Ann,fair,0,run_out,
