// Inputs that several modules' tests share.
import ./counting { Table }

pub const standard_csv: Str = embed "../tables/standard.csv"

pub fn standard_table() -> Table { Table.parse(standard_csv) }

pub const log_header = "innings,bowler,batter,delivery,runs,dismissal,out\n"
