// Inputs that several modules' tests share.
import ./limits { Limits }

pub const horse_text = """
  sustained_limit_n = 1500  # about 150 kgf
  peak_limit_n = 3000

  longest_pull_s = 60
  breather_s = 20
  rest_min = 2
  rest_percent = 150
  daily_pulling_min = 30
  workday_min = 240

  """

pub fn horse() -> Limits {
  limits.parse(horse_text) catch _ { panic("the sample is valid") }
}
