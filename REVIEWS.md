# Reviews

Each review is of the commit that it names. Every finding below has since been fixed, or is now
described in README.md, mostly under "Known limits".

## 2027-01-08, of 855bad3

I read the rules and the screens, and drove the built site in Chromium, at desktop and phone widths.
I didn't try Safari, Firefox or a real phone. These showed no fault:

- The copied weights and remarks of 360 lines, from 45 random boxes with random batches and people,
  against the screen and against a separate model in exact fractions. Also a refused clipboard.
- Backups that were old, empty, cut short or opened twice, a saved box that was cut short, and full
  storage in one tab and in two.
- Double clicks, Back with a question open or a form half typed, odd years, another time zone,
  typing through an input method, and searches with and without accents.
- A box of 1,500 attempts and 9,500 tastings. The slowest screen took 4 s.

I also tried about 70 wordings of a line, and rewording saved ones.

### Bugs, worst first

1. **A reworded line can still keep its old grams, with no hint.**
   - Input: in the example box, write down "đường: 2 muỗng canh", fill in How many as 2 and
     Ingredient as "đường", and save. It says to try 27 g. Edit it to "đường: 4 muỗng canh", and save.
   - Right: the form asks her to check How many. README.md has the rule "A reworded line doesn't keep
     its old amount unsaid", and four spoons are about 54 g.
   - Seen: the form says nothing, and the copied text is "đường: 4 muỗng canh – 27 g".
   - It's as silent about these, in the example's own recipes:

     | Saved | Reworded | It still says |
     |-|-|-|
     | lưng chén xanh đường | non nửa chén xanh đường (just under half) | ¾ of a bowl, 152 g |
     | một chén xanh nước âm ấm | a blue bowl and a half of water | 1 bowl, 240 g |
     | tám chén xanh nước | tám chén xanh nước luộc gà (chicken broth) | water |

   The page does keep to the narrower rule under "How a line is guessed", which speaks only of
   guesses that differ. The harm is the one that the rule was written to stop.

2. **The measure that she counted can lose to a later one.**
   - Input: in an empty box, save a recipe with "một củ hành". In another, write "chén rưỡi củ cải",
     a bowl and a half of radish.
   - Right: 1½, "chén" and "củ cải", as "một chén rưỡi củ cải" gives. README.md says "The measure
     that she counted wins", and the example box has a line in this form, "chén rưỡi nước".
   - Seen: Measure is "củ", Ingredient is "cải", and How many is empty. Nothing says that "chén" was
     dropped. With How many filled in, it's saved as "1½ × củ of cải". "mười hai chén củ cải" and
     "2-3 chén củ cải" are given "củ" too.

3. **On a measure's screen, the ranges are drawn over her words.**
   - Input: in the example's "Canh chua cá lóc", note three attempts in which 25 g, 85 g and 110 g of
     "một nắm me chín" were just right. Open the measure "nắm", 390 px wide, and look at the list of
     recipes under the chart.
   - Right: her words and the five ranges can both be read.
   - Seen: "23–28 g" and "99–121 g" are printed on top of "một" and "nắm". It happens at 1200 px too,
     in a box of 100 attempts with dozens of sides.

### For the owner to decide

- **Should a list's numbering count as an amount?** In the example box, "3. 1/2 chén xanh đường" is
  guessed as 3½ bowls and gets 705 g, for 101 g. "2. nửa chén xanh nước mắm" is guessed as one bowl.
  The wrong figure is in How many, where it can be corrected, but nothing points to it.
- **Should a range be shown as finely as its weights?** If 22.5 g is just right for one person and
  too much for another, the line shows "under 22 g or 23–25 g" and offers 22.5 g, which is in neither
  range as it's shown.
- **Should correcting a tasting that's set aside make it count again?** The attempt form doesn't mark
  it as set aside, and it stays so after its weight is corrected. The list of attempts does mark it.
- **Two tabs that save at the same instant** lost one new recipe in each of six forced tries, with no
  warning, and the losing tab showed the other's recipe. README.md warns of this, and an earlier
  ticket chose to leave it.

## 2027-01-08, a second review, of 04de1f5

The code is the same as in the review above, so I looked where that one didn't. I drove the built site
in Chromium, and didn't try Safari, Firefox or a real phone. These showed no fault:

- A browser killed just after a save, storage that's blocked, the server gone with a form open, and a
  tab brought back from the Back cache after another had saved.
- Jumping through the history from one entry's form to another's, and bad addresses.
- Reordering weighed lines by mouse and by keyboard, removing the middle one of three tastings, and
  removing seven attempts and then undoing them all.
- Odd text in names, weights and searches, a browser set to Vietnamese, the ingredients table, and
  backups with a byte order mark, other line ends or an extra field.
- About 7,500 random clicks and entries, in three tabs at a time. I watched these only for crashes.
- Eleven screens at four widths from 320 to 1000 px, for anything that spills out of its card.
- Boxes of 150 and 600 recipes. The slowest thing was search, at up to 0.7 s and 2.7 s a key.

I also tried about 80 wordings of a line, and changing an entry in one tab under a form in another.

### Bugs, worst first

1. **A line that names one measure exactly can get another's grams, with no hint.**
   - Input: in the example box, which has "lóng tay" (a knuckle), add the measure "lóng tay cái", in
     English "a thumb", as a Piece. Weigh "gừng" in each: 8 g in the knuckle and 20 g in the thumb.
     Write down a recipe with the lines "một lóng tay cái gừng" and "a thumb of ginger".
   - Right: 20 g for both, since both name the thumb, just as the box spells it. README.md says that
     "cái" isn't named as left out, but here it's part of a measure's name.
   - Seen: the first line's Measure is "lóng tay", and the form says nothing. The copied text has
     "một lóng tay cái gừng – 8 g" and "a thumb of ginger – 20 g".
   - It happens the other way round too. In an empty box, add "ngón tay cái" (thumb, 20 g) and then
     "ngón tay" (finger, 8 g). "một ngón tay gừng" is given the thumb, and 20 g.

2. **A weighing misses its ingredient if another tab renames that meanwhile.**
   - Input: in the example box, open "lóng tay", press Weigh it, and enter "gừng" and 8 g. In another
     tab, rename the ingredient "gừng" to "gừng già". Save the weighing.
   - Right: the ginger in "Cháo gà" gets 6.8–9.2 g, or the dialog warns. README.md has the rule
     "Another tab can't spoil what's open in this one", and the recipe form does follow this rename.
   - Seen: it's saved with no warning, under a new, second ingredient "gừng" that no recipe uses.
     The ginger in "Cháo gà" still says "No notes yet".

### For the owner to decide

- **Should a new line also ask about an amount that its words have left behind?** In the example box,
  write "lưng chén xanh đường" and fill in How many as 3/4. Before saving, clear the words and write
  "hai chén xanh đường". The form says nothing, and two bowls get 152 g, for about 405 g. README.md
  says that a correction is never guessed again, and promises the hint only for saved lines.
- **Should "a bowl and a half" be read as 1½?** A new line "a blue bowl and a half of water" is guessed
  as one bowl, 240 g. The form names "and half" as left out, but asks her to check the measure and
  ingredient, which are right, and not How many. With "broth" it names nothing, and the ingredient is
  "and half broth".
- **Should naming fish sauce in English stop the page from knowing "nước mắm"?** In an empty box, add
  "chén" and weigh it at 280 g, typing "fish sauce" and not picking the suggestion. "nửa chén nước mắm"
  is then guessed as water, and gets 117 g, for 140 g. The form does name "mắm" as left out.
- **Are "hồng" (pink) and "cam" (orange) among the common colors?** "a pink bowl of water" is a new
  measure, but "một chén hồng nước" gets the plain bowl's grams, with "hồng" named as left out. Both
  words are fruits as well.
- **Should Add an ingredient offer the typical density?** README.md says that common ones start with
  one, but "đường" that's added there has none. "một chén đường" then says "No notes yet", although
  the bowl has been weighed. The same name gets its density if a recipe brings it in.
- **Should a line that's taken out of a form be able to come back?** Edit "Cháo gà" and remove
  "hai nhúm muối", and then weigh that line in another tab. Saving is refused, without naming the
  line, and still is after the line is typed in again. She has to cancel, and lose her other edits.
