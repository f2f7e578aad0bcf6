delivery,bowled_again,faced,penalty,runs_to,bowler_concedes,bowler_wickets,other_wickets
fair,no,yes,0,batter,all,bowled caught lbw stumped hit_wicket,run_out obstructing hit_twice
wide,yes,no,1,extras,all,stumped hit_wicket,run_out obstructing
no_ball,yes,yes,1,batter,all,,run_out obstructing hit_twice
no_ball_bye,yes,yes,1,extras,penalty,,run_out obstructing
bye,no,yes,0,extras,nothing,,run_out obstructing
leg_bye,no,yes,0,extras,nothing,,run_out obstructing
