import ./cottage { cottage, spot }

test "a sketch shows slopes, pipes, stains and holes" {
  marks = Marks {
    stains: ["lounge-ceiling", "landing-wall", "pantry-floor"].map(name => spot(name)),
    holes: ["hall-beam", "bathroom-cavity"].map(name => spot(name)),
  }

  expect draw(cottage, marks).lines()[..10].join("\n") == """
    |===>>>=chxr==|v|===<<<=chxr========<<<=chxr========<<<=xr=======
    |-------------|c|-------------~ |-------------|c|-------------|x|
    | bathroom    |h| landing     ~ | bedroom     |h| nursery     |d|
    |             #x|             ~ |             | |             | |
    |_____________| |_____________~ |_____________| |_____________| |
    |===>>>=x===========>>>=chx=======#=>>>=chx=========vvv=x========
    |-------------|x|-------------|c|-------------|c|~~~~~~~~~~~~~|x|
    | pantry      | | kitchen     |h| hall        |h| lounge      |d|
    |             | |             | |             |x|             | |
    |~~~~~~~~~~~~~| |_____________| |_____________| |_____________| |
    """
}
