# Reviews

## 2027-01-08, of 855bad3

I read the rules and the screens, and drove the built site in Chromium, at desktop and phone widths.
I didn't try Safari, Firefox or a real phone. These showed no fault:

- The copied weights and remarks of 360 lines, from 45 random boxes with random batches and people,
  against the screen and against a separate model in exact fractions. Also a refused clipboard.
- Backups that were old, empty, cut short or opened twice, a saved box that was cut short, and full
  storage in one tab and in two.
- Double clicks, Back with a question open or a form half typed, odd years, another time zone,
  typing through an input method, and searches with and without accents.
- A box of 1,500 attempts and 9,500 tastings. The slowest screen took 4 s.

I also tried about 70 wordings of a line, and rewording saved ones.

### Bugs, worst first

1. **A reworded line can still keep its old grams, with no hint.**
   - Input: in the example box, write down "đường: 2 muỗng canh", fill in How many as 2 and
     Ingredient as "đường", and save. It says to try 27 g. Edit it to "đường: 4 muỗng canh", and save.
   - Right: the form asks her to check How many. README.md has the rule "A reworded line doesn't keep
     its old amount unsaid", and four spoons are about 54 g.
   - Seen: the form says nothing, and the copied text is "đường: 4 muỗng canh – 27 g".
   - It's as silent about these, in the example's own recipes:

     | Saved | Reworded | It still says |
     |-|-|-|
     | lưng chén xanh đường | non nửa chén xanh đường (just under half) | ¾ of a bowl, 152 g |
     | một chén xanh nước âm ấm | a blue bowl and a half of water | 1 bowl, 240 g |
     | tám chén xanh nước | tám chén xanh nước luộc gà (chicken broth) | water |

   The page does keep to the narrower rule under "How a line is guessed", which speaks only of
   guesses that differ. The harm is the one that the rule was written to stop.

2. **The measure that she counted can lose to a later one.**
   - Input: in an empty box, save a recipe with "một củ hành". In another, write "chén rưỡi củ cải",
     a bowl and a half of radish.
   - Right: 1½, "chén" and "củ cải", as "một chén rưỡi củ cải" gives. README.md says "The measure
     that she counted wins", and the example box has a line in this form, "chén rưỡi nước".
   - Seen: Measure is "củ", Ingredient is "cải", and How many is empty. Nothing says that "chén" was
     dropped. With How many filled in, it's saved as "1½ × củ of cải". "mười hai chén củ cải" and
     "2-3 chén củ cải" are given "củ" too.

3. **On a measure's screen, the ranges are drawn over her words.**
   - Input: in the example's "Canh chua cá lóc", note three attempts in which 25 g, 85 g and 110 g of
     "một nắm me chín" were just right. Open the measure "nắm", 390 px wide, and look at the list of
     recipes under the chart.
   - Right: her words and the five ranges can both be read.
   - Seen: "23–28 g" and "99–121 g" are printed on top of "một" and "nắm". It happens at 1200 px too,
     in a box of 100 attempts with dozens of sides.

### For the owner to decide

- **Should a list's numbering count as an amount?** In the example box, "3. 1/2 chén xanh đường" is
  guessed as 3½ bowls and gets 705 g, for 101 g. "2. nửa chén xanh nước mắm" is guessed as one bowl.
  The wrong figure is in How many, where it can be corrected, but nothing points to it.
- **Should a range be shown as finely as its weights?** If 22.5 g is just right for one person and
  too much for another, the line shows "under 22 g or 23–25 g" and offers 22.5 g, which is in neither
  range as it's shown.
- **Should correcting a tasting that's set aside make it count again?** The attempt form doesn't mark
  it as set aside, and it stays so after its weight is corrected. The list of attempts does mark it.
- **Two tabs that save at the same instant** lost one new recipe in each of six forced tries, with no
  warning, and the losing tab showed the other's recipe. README.md warns of this, and an earlier
  ticket chose to leave it.
