import ./cottage { cottage, spot }

test "a sketch shows slopes, pipes, stains and holes" {
  marks = Marks {
    stains: ["lounge-ceiling", "landing-wall", "pantry-floor"].map(name => spot(name)),
    holes: ["hall-beam", "bathroom-cavity"].map(name => spot(name)),
  }

  expect draw(cottage, marks).lines()[..10].join("\n") == """
    |===>>>=chxr==|v|===<<<=chxr========<<<=chxr========<<<=xr=======
    |-------------|c|-------------~ |-------------|c|-------------|x|
    | bathroom    |h| landing     ~ | bedroom     |h| nursery     |d|
    |             #x|             ~ |             | |             | |
    |_____________| |_____________~ |_____________| |_____________| |
    |===>>>=x===========>>>=chx=======#=>>>=chx=========vvv=x========
    |-------------|x|-------------|c|-------------|c|~~~~~~~~~~~~~|x|
    | pantry      | | kitchen     |h| hall        |h| lounge      |d|
    |             | |             | |             |x|             | |
    |~~~~~~~~~~~~~| |_____________| |_____________| |_____________| |
    """
}

test "a booking has its own mark, which is in the key only if there's a builder" {
  bookings = ["pantry-beam", "kitchen-cavity"].map(name => spot(name))
  lines = draw(cottage, Marks { holes: [spot("hall-beam")], bookings }).lines()
  expect lines[5] == "|=?=>>>=x===========>>>=chx=======#=>>>=chx=========vvv=x========"
  expect lines[8] == "|             | |             ? |             |x|             | |"
  expect lines.last() == "?        a hole that's booked, and not cut yet"
  expect draw(cottage, Marks {}).ends_with("#    a hole\n")
}
