// Replays that add portions, or throw them away.
import server/scenarios
import /src/main { replay_of, success, with_tool }

test "a restock doesn't rescue a drink that's ahead of it" with scenarios {
  with_tool(() => {
    lines = [
      "# Monday, one till",
      "0s 1 latte",
      "1.5s 1 latte",
      "",
      "20s\t1\trestock milk 4",
      "30s   1 latte",
      "2m 1 cocoa",
      "2m 1 latte",
    ]
    file = lines.join("\n") + "\n"
    printed = """
        0.000s  station 1 confirms #1 latte       POUR: beans 1, milk 1-2, espresso machine 1, steamer 1 (saved 0.000s)
        1.500s  station 1 confirms #2 latte       SOLD OUT: not enough milk
       20.000s  station 1 confirms #3 restock     milk +4
       30.000s  station 1 confirms #4 latte       POUR: beans 2, milk 3-4, espresso machine 2, steamer 2 (saved 0.000s)
      120.000s  station 1 confirms #5 cocoa       POUR: milk 5, chocolate 1, steamer 3 (saved 0.000s)
      120.000s  station 1 confirms #6 latte       POUR: beans 3, milk 6-7, espresso machine 3, steamer 4 (saved 0.000s)

      station  confirmed  sold out  reversals  time saved  time misled
            1          6         1          0      0.000s       0.000s
      On average, a drink's final plan was on screen 0.000s before it was confirmed.

      ingredient  opening  restocked  used  spoiled  left
           beans        4          0     3        0     1
            milk        3          4     7        0     0
        oat milk        0          0     0        0     0
       chocolate        1          0     1        0     0
      tea leaves        0          0     0        0     0
           fruit        0          0     0        0     0
      """
    expect replay_of(file, "--stations 1 --stock milk=3") == success(printed)
  })
}

test "a drink that counted on a restock is reversed if it's agreed ahead of it" with scenarios {
  with_tool(() => {
    file = """
      0s 1 latte
      0s 2 restock milk 4
      0s 3 cocoa
      """
    printed = """
        0.000s  station 2 plans    #2 restock     milk +4
        0.034s  station 2 plans    #3 cocoa       milk 1, chocolate 1, steamer 1
        0.081s  station 2 plans    #1 latte       beans 1, milk 2-3, espresso machine 1, steamer 2
        0.412s  station 2 reverses #1 latte       beans 1, milk 2-3, espresso machine 1, steamer 2 -> on hold for milk
        0.412s  station 2 confirms #1 latte       SOLD OUT: not enough milk
        0.412s  station 2 confirms #2 restock     milk +4
        0.412s  station 2 confirms #3 cocoa       milk 1, chocolate 1, steamer 1 (saved 0.378s)

      station  confirmed  sold out  reversals  time saved  time misled
            1          3         1          0      0.207s       0.000s
            2          3         1          1      0.378s       0.331s
            3          3         1          0      0.488s       0.000s
      On average, a drink's final plan was on screen 0.358s before it was confirmed.

      ingredient  opening  restocked  used  spoiled  left
           beans        1          0     0        0     1
            milk        1          4     1        0     4
        oat milk        0          0     0        0     0
       chocolate        1          0     1        0     0
      tea leaves        0          0     0        0     0
           fruit        0          0     0        0     0
      """
    expect replay_of(file, "--stock milk=1 --screen 2 --plans") == success(printed)
  })
}

test "a spoil takes the next portions, or what's left" with scenarios {
  with_tool(() => {
    lines = [
      "0s 1 tea",
      "1s 1 spoil tea-leaves 1",
      "2s 1 spoil tea-leaves 9",
      "3s 1 spoil tea-leaves 2",
      "4s 1 tea",
      "5s 1 restock tea-leaves 2",
      "6s 1 tea",
    ]
    file = lines.join("\r\n") + "\r\n"
    printed = """
        0.000s  station 1 confirms #1 tea         POUR: tea leaves 1, kettle 1 (saved 0.000s)
        1.000s  station 1 confirms #2 spoil       tea leaves 2
        2.000s  station 1 confirms #3 spoil       tea leaves 3-5
        3.000s  station 1 confirms #4 spoil       no tea leaves
        4.000s  station 1 confirms #5 tea         SOLD OUT: not enough tea leaves
        5.000s  station 1 confirms #6 restock     tea leaves +2
        6.000s  station 1 confirms #7 tea         POUR: tea leaves 6, kettle 2 (saved 0.000s)

      station  confirmed  sold out  reversals  time saved  time misled
            1          7         1          0      0.000s       0.000s
      On average, a drink's final plan was on screen 0.000s before it was confirmed.

      ingredient  opening  restocked  used  spoiled  left
           beans        0          0     0        0     0
            milk        0          0     0        0     0
        oat milk        0          0     0        0     0
       chocolate        0          0     0        0     0
      tea leaves        5          2     2        4     1
           fruit        0          0     0        0     0
      """
    expect replay_of(file, "--stations 1 --stock tea-leaves=5") == success(printed)
  })
}

test "a spoil's reversal shows both details whole" with scenarios {
  with_tool(() => {
    file = """
      0s 1 latte
      0s 2 spoil milk 3
      0s 3 restock beans 5
      """
    printed = """
        0.000s  station 2 plans    #2 spoil       milk 1-3
        0.034s  station 2 plans    #3 restock     beans +5
        0.081s  station 2 plans    #1 latte       on hold for milk
        0.412s  station 2 reverses #1 latte       on hold for milk -> beans 1, milk 1-2, espresso machine 1, steamer 1
        0.412s  station 2 reverses #2 spoil       milk 1-3 -> milk 3-4
        0.412s  station 2 confirms #1 latte       beans 1, milk 1-2, espresso machine 1, steamer 1 (saved 0.000s)
        0.412s  station 2 confirms #2 spoil       milk 3-4
        0.412s  station 2 confirms #3 restock     beans +5

      station  confirmed  sold out  reversals  time saved  time misled
            1          3         0          0      0.260s       0.000s
            2          3         0          2      0.000s       0.743s
            3          3         0          0      0.205s       0.000s
      On average, a drink's final plan was on screen 0.155s before it was confirmed.

      ingredient  opening  restocked  used  spoiled  left
           beans        1          5     1        0     5
            milk        4          0     2        2     0
        oat milk        0          0     0        0     0
       chocolate        0          0     0        0     0
      tea leaves        0          0     0        0     0
           fruit        0          0     0        0     0
      """
    expect replay_of(file, "--stock milk=4 --screen 2 --plans") == success(printed)
  })
}
