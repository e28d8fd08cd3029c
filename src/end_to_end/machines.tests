// Replays that stop and start machines.
import server/scenarios
import /src/main { replay_of, success, with_tool }

test "a drink that needs a stopped machine takes nothing" with scenarios {
  with_tool(() => {
    file = """
      0s 1 oat-latte
      1s 1 stop steamer
      2s 1 espresso
      3s 1 cocoa
      4s 1 stop espresso-machine
      5s 1 oat-latte
      6s 1 start espresso-machine
      7s 1 oat-latte
      8s 1 start steamer
      9s 1 oat-latte
      """
    printed = """
        0.000s  station 1 plans    #1 oat latte   beans 1, oat milk 1-2, espresso machine 1, steamer 1
        0.000s  station 1 confirms #1 oat latte   POUR: beans 1, oat milk 1-2, espresso machine 1, steamer 1 (saved 0.000s)
        1.000s  station 1 plans    #2 stop        steamer
        1.000s  station 1 confirms #2 stop        steamer
        2.000s  station 1 plans    #3 espresso    beans 2, espresso machine 2
        2.000s  station 1 confirms #3 espresso    POUR: beans 2, espresso machine 2 (saved 0.000s)
        3.000s  station 1 plans    #4 cocoa       on hold for chocolate
        3.000s  station 1 confirms #4 cocoa       SOLD OUT: not enough chocolate
        4.000s  station 1 plans    #5 stop        espresso machine
        4.000s  station 1 confirms #5 stop        espresso machine
        5.000s  station 1 plans    #6 oat latte   on hold for espresso machine
        5.000s  station 1 confirms #6 oat latte   SOLD OUT: espresso machine is stopped
        6.000s  station 1 plans    #7 start       espresso machine
        6.000s  station 1 confirms #7 start       espresso machine
        7.000s  station 1 plans    #8 oat latte   on hold for steamer
        7.000s  station 1 confirms #8 oat latte   SOLD OUT: steamer is stopped
        8.000s  station 1 plans    #9 start       steamer
        8.000s  station 1 confirms #9 start       steamer
        9.000s  station 1 plans    #10 oat latte  beans 3, oat milk 3-4, espresso machine 3, steamer 2
        9.000s  station 1 confirms #10 oat latte  POUR: beans 3, oat milk 3-4, espresso machine 3, steamer 2 (saved 0.000s)

      station  confirmed  sold out  reversals  time saved  time misled
            1         10         3          0      0.000s       0.000s
      On average, a drink's final plan was on screen 0.000s before it was confirmed.

      ingredient  opening  restocked  used  spoiled  left
           beans        5          0     3        0     2
            milk        1          0     0        0     1
        oat milk        8          0     4        0     4
       chocolate        0          0     0        0     0
      tea leaves        0          0     0        0     0
           fruit        0          0     0        0     0
      """
    expect replay_of(file, "--stations 1 --stock chocolate=0 --plans") == success(printed)
  })
}

test "a stop that's agreed after a newer start is overtaken" with scenarios {
  with_tool(() => {
    file = """
      0s 2 stop steamer
      100ms 1 start steamer
      200ms 2 latte
      """
    printed = """
        0.000s  station 2 plans    #1 stop        steamer
        0.200s  station 2 plans    #3 latte       on hold for steamer
        0.638s  station 2 reverses #1 stop        steamer -> steamer (overtaken)
        0.638s  station 2 reverses #3 latte       on hold for steamer -> beans 1, milk 1-2, espresso machine 1, steamer 1
        0.638s  station 2 confirms #2 start       steamer
        0.987s  station 2 confirms #1 stop        steamer (overtaken)
        0.987s  station 2 confirms #3 latte       POUR: beans 1, milk 1-2, espresso machine 1, steamer 1 (saved 0.350s)

      station  confirmed  sold out  reversals  time saved  time misled
            1          3         0          0      0.238s       0.000s
            2          3         0          2      0.350s       1.075s
            3          3         0          0      0.237s       0.000s
      On average, a drink's final plan was on screen 0.275s before it was confirmed.

      ingredient  opening  restocked  used  spoiled  left
           beans        1          0     1        0     0
            milk        2          0     2        0     0
        oat milk        0          0     0        0     0
       chocolate        0          0     0        0     0
      tea leaves        0          0     0        0     0
           fruit        0          0     0        0     0
      """
    expect replay_of(file, "--cut 2@0s-500ms --screen 2 --plans") == success(printed)
  })
}
