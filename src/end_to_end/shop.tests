// A day at a shop whose price is scribbled on, and what comes of it. Several rules' tests use it.

// The price of tea is at 0:0 and its stock at 1:0. Page 2 has the bills, and 3:0 the takings.
pub const shop_script = """
  order open: 0:0 = 250; 0:64 = 400; 1:0 = 10
  order ann: 1:0 -= 2; 2:0 = 0:0 * 2; show 2:0
  scribble 0:0 01
  order bo: 1:0 -= 3; 2:64 = 0:0 * 3; show 2:64
  order cy: 2:128 = 0:64
  order till: 3:0 = 2:0; 3:0 += 2:64; show 3:0

  """

pub const shop_commits = """
  committed 1 open
  committed 2 ann: 500
  committed 3 bo: 3
  committed 4 cy
  committed 5 till: 503
  """

pub const shop_drops = """
  dropped 3 bo: 1:0 -= 3; 2:64 = 0:0 * 3; show 2:64  # read stray bytes in 0:0-63; showed 3
  dropped 5 till: 3:0 = 2:0; 3:0 += 2:64; show 3:0  # read 2:64-127 after 3 wrote there; showed 503
  """

pub const shop_repair = "{shop_drops}\nrepaired: 3 replayed, 2 dropped"
pub const shop_pages = "0:0 = 250\n0:64 = 400\n1:0 = 8\n2:0 = 500\n2:128 = 400\n"
