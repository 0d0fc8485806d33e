// Which substitutes are suggested, and for whom packs are held.
import server/scenarios
import ../fixtures { down, home }
import ../main { carry_on, launch, on_day, press, quit, rice_day, screen, slip_of, vegan_cys_day }

with scenarios

test "four cheap packs of two brands are suggested, and not half or a dear one" {
  wild = "Wild,1 kg,{each("14.00", "9.00")},5,"
  day = rice_day(["Plain,500 g,1.00,2,", "Brown,500 g,1.00,2,", wild], ["1,Ann,17:00,,2"])
  on_day(day, () => {
    program = launch("▶ 1  2 × 500 g Plain + 2 × 500 g Brown")
    press(program, "\r", "All done")
    expect slip_of(1).contains("Bill: 4.00")
  })
}

test "a mix of three sizes is suggested if it costs the store least" {
  day = rice_day(
    ["Brown,750 g,2.22,4,", "Small,400 g,0.66,2,", "Plain,500 g,2.54,2,", "Jasmine,1 kg,5.14,2,"],
    ["1,Ann,17:00,,2"],
  )
  on_day(day, () => {
    program = launch("▶ 1  1 × 750 g Brown + 1 × 500 g Plain + 2 × 400 g Small")
    expect screen(program).contains("50 g more · pays 6.00 · store 0.08")
  })
}

test "a vegan's packs stay held as the orders before his are sent off" {
  on_day(vegan_cys_day(plain: 3, pilau: 2, quantity: 2), () => {
    press(launch("3 of 3 waiting"), "oag{down}ag{down}ag", "Cy gone", :words)
    expect slip_of(1).contains("2 × 1 kg Pilau") and slip_of(1).contains("Bill: 5.00")
    expect slip_of(2).contains("1 × 1 kg Plain") and slip_of(2).contains("Bill: 2.00")
    expect slip_of(3).contains("2 × 1 kg Plain") and slip_of(3).contains("Bill: 4.00")
  })
}

test "the suggestions outlast an order's leaving, a restart and its coming back" {
  on_day(vegan_cys_day(plain: 1, pilau: 1, quantity: 1), () => {
    suggestions = "Bo 1 × 1 kg Basmati refund 19:00 Cy 1 × 1 kg Basmati 1 × 1 kg Plain"
    first = launch("▶ 1  1 × 1 kg Pilau")
    press(first, "\rog", "Ann gone", :words)
    press(first, "o", suggestions, :words)
    quit(first)

    second = carry_on("2 of 2 waiting")
    press(second, "", suggestions, :words)
    press(second, "o{home}gy", "Ann ready", :words)
    press(second, "o", suggestions, :words)
  })
}
