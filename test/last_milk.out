  0.000s  station 2 plans    #2 latte       beans 1, milk 1-2, espresso machine 1, steamer 1
  0.034s  station 2 plans    #3 tea         tea leaves 1, kettle 1
  0.081s  station 2 plans    #1 latte       on hold for milk
  0.412s  station 2 reverses #1 latte       on hold for milk -> beans 1, milk 1-2, espresso machine 1, steamer 1
  0.412s  station 2 reverses #2 latte       beans 1, milk 1-2, espresso machine 1, steamer 1 -> on hold for milk
  0.412s  station 2 confirms #1 latte       beans 1, milk 1-2, espresso machine 1, steamer 1 (saved 0.000s)
  0.412s  station 2 confirms #2 latte       SOLD OUT: not enough milk
  0.412s  station 2 confirms #3 tea         tea leaves 1, kettle 1 (saved 0.378s)

station  confirmed  sold out  reversals  time saved  time misled
      1          3         1          0      0.467s       0.000s
      2          3         1          2      0.378s       0.743s
      3          3         1          0      0.693s       0.000s
On average, a drink's final plan was on screen 0.256s before it was confirmed.
