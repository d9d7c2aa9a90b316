# These numbers are made up for the example. They aren't advice for your horse.

# Forces are in newtons. 1 kgf is about 10 N.
sustained_limit_n = 1500  # the most that keeping a load moving may take
peak_limit_n = 3200       # the most that starting a load may take

longest_pull_s = 90       # after pulling for this long, stop for a breather
breather_s = 30
rest_min = 4              # the rest after a load is at least this long,
rest_percent = 150        # and at least this share of the load's pulling time

daily_pulling_min = 60
workday_min = 300         # with rests and walking back, but without meal breaks

# These can be left out. They're shown with their defaults.
taut_n = 200              # set it above what the gauge shows when standing, or with an empty chain
logs_per_load = 4
walk_m_per_min = 60

# Loads are sized for the hardest stretch of this many seconds in a haul, from 5 to 60, and the horse
# gets a breather at the foot of a climb. Leave it out to go by each pull's average instead.
stretch_s = 10

# When the first load sets off, from 00:00 to 23:59. Each load then gets a time on the clock. The next
# one waits for a whole minute, so that no rest is cut short, and that wait counts toward workday_min.
# Leave it out for a plan with no times.
start_time = 08:00

# No load may weigh more than this, from 1 to 10000 kg, and a heavier log is listed as too heavy.
# It guards against a slip in hauls.csv, such as 300 cm for 30, which makes a trail look easy.
# Without it there's no top weight. To set one, remove the # from the next line.
# heaviest_load_kg = 600
