# Reviews

Bugs 1 to 7 have since been fixed. On the points for the owner to decide, the page stays as it is, and
README.md gives as limits those that can lead to the wrong food.

## 2027-01-08, of commit 6fc7bcb

I drove the built page in Chromium, with real key, mouse and touch events. I tried odd and pasted
entries, corrections, double clicks, Undo, two tabs, full storage, damaged sheets, and replacing a
sheet and getting it back by Undo and from a file. On 300 random sheets I checked the counts, plates,
asks' sizes, limits, advice, requests and latecomers' servings against a separate model, and found no
difference. With 200 guests and 120 dishes, nothing took over a second.

### Bugs, worst first

Each starts from a new potluck, and ends with a guest being given what they avoid.

**1. Clicking an empty "Can't have" box just after typing that food leaves it unticked.**

- Input: the host brings a main of "rice, almonds", ticked as complete. Add a guest, Ann, and type
  "nut allergy" under "Anything else to avoid", without pressing Enter. Click or tap the "tree nuts"
  box, which is still empty, and Save.
- Right answer: Ann avoids tree nuts, and mains feed 0 of 1. The host said so twice, and never meant
  to untick anything. That's also the answer without the click.
- What it did: tree nuts is left unticked. Ann is saved as "No peanuts or nut", she's given the
  almonds, and mains are "Covered". Likewise, "milk" and a click on dairy lets butter through, and
  "gluten" and a click on gluten saves her as "Eats anything", with flour on her plate.

**2. "Bay leaf" doesn't find "2 bay leaves".**

- Input: Ann avoids "bay leaf", which the page knows and doesn't ask about. The host brings a Pilaf of
  "rice, 2 bay leaves", answers "None of these" for the leaves, and ticks it as complete.
- Right answer: it doesn't suit Ann. README.md says that names are matched allowing for plurals, and
  that a guest is never given a known ingredient that was named for them. Plain "bay leaves" is refused.
- What it did: "Suits everyone on the list", and mains are "Covered". The request reads "Pilaf (rice,
  2 bay leaves) … Please keep it vegan and free of bay leaf, for Ann." So too with "crushed bay
  leaves". A kept "curry leaf" misses "curry leaves", and a kept "octopuses" misses "octopus".

**3. Correcting an ingredient to a name that's already listed drops the kinds that you ticked.**

- Input: Ann can't have tree nuts. Add a Cake of "chocolate, choclate". Tick tree nuts for
  "choclate", press Done, and tick the list as complete. The form says "Doesn't suit Ann". Now
  correct "choclate" to "chocolate", press Enter, and Save.
- Right answer: the Cake still has tree nuts, or the host is asked again. README.md promises one or
  the other for a corrected name.
- What it did: the nuts go with no question. The form says "Suits everyone on the list", and desserts
  are "Covered". The same happens when "chocolate" with added nuts is corrected to a "dark chocolate"
  that's already there.

### For the owner to decide

I saw each of these. They may be deliberate, but could hurt a user.

- **"Nobody is free to bring it" can show when someone is.** Ann comes at 6:00 and isn't cooking. Bob
  is vegan, comes at 7:30 and has no limit. The host is at their limit, and the only main is a Dal
  for 1. Bob gets the Dal, and nobody is free to cook for Ann. Yet a vegan main for 1 from Bob gives
  "No gaps!". README.md's "no other way of asking" holds only once it's settled who goes without.
- **An idea can be the very thing that's avoided.** With "bread" kept as a name, a request reads "A
  side without bread for 4, by 7:00 pm. Garlic bread would be perfect." Its list says baguette. "Put
  these on the menu" adds it, and the verdict is "No gaps!".
- **A list typed without commas can lose a food, with no question.** "Soy milk egg" doesn't tick
  dairy, so butter passes. "Vegetarian cheese allergy" ticks only dairy, so beef passes.
- **Names miss close relations** (Limits, 2). "Chickpeas" passes the pantry's own hummus, "corn"
  passes polenta, and "tomato" passes ketchup. "Peppers" passes capsicum, "black pepper" passes "salt
  and pepper", and "bell pepper" passes "2 peppers". A kept "garbanzo beans" passes chickpeas, and a
  kept "passion fruit" passes passionfruit.
- **An older sausage with only meat ticked** still goes to a guest who avoids pork (Limits, 3).
- **"Frozen chili" is taken for the pepper,** so it's marked Vegan with no question.
- **An entry that's all filler vanishes.** "Severe allergy" saves a guest with no restriction, and
  the host isn't asked what the allergy is to.
- **A form still saves after another tab has removed its dish or replaced the sheet.** The removed
  dish comes back, and the old potluck's guest joins the new one.
- **A course shows at most three pieces of advice.** Three stretches that each fed 2 more hid an
  unlisted main for 9, whose list might have covered the course.
- **The notice about an unreadable sheet goes at the first change** (Limits, 4), and the page then
  gives no way to get that sheet back.

## 2027-01-08, second review, of commit ad3ed1a

The code is as it was, so bugs 1 to 3 stand, and the numbers here go on from them. I drove the built
page in Chromium, mostly on what happens when a field is left half done: a click, a tap or Escape
while an entry is being typed or corrected. I also tried two corrections in a row, pasted recipes,
names in other scripts, odd servings and times, odd text through a reload and a file, Ctrl+Z behind a
form, a held Enter, a double click into a form that's opening, the Guests tab's pages, narrow phones,
the print view, and sheets with long ingredient lists. I didn't check the sharing or the asks against
a model again.

### Bugs, worst first

In 4 to 6, it's a new potluck whose one guest, Ann, can't have tree nuts.

**4. An answer about one ingredient is given to the next, which the host was never asked about.**

- Input: add a main, Pilaf, of "rice, tumeric, pesto", ticked as complete. The form asks "What's in
  the tumeric?". Click that name and correct it to "turmeric", without pressing Enter. The question
  still says tumeric. Click or tap "None of these" once, and Save.
- Right answer: the pesto is still unknown, and mains feed 0 of 1, as they do if Enter is pressed in
  place of that click. SPEC.md says that a dish with unlisted ingredients never suits someone with a
  restriction, and README.md that an ingredient is unknown until you've answered for it.
- What it did: the pesto is saved as having nothing in it. The form says "Suits everyone on the
  list", mains are "Covered", and the card reads "rice, turmeric, pesto" and "Vegan". A tick goes
  astray too. With "parmasan" corrected to "parmesan", a click on dairy answers that the pesto has
  just dairy, and Ann is given it.

**5. A kind that's ticked while the ingredient's name is being corrected is lost.**

- Input: add a dessert of "chocolate, sugar", ticked as complete. Press the chocolate's tag button.
  Click its name and make it "dark chocolate", without pressing Enter. Click "tree nuts" in the
  question, which is still open.
- Right answer: the dark chocolate has tree nuts, or the question stays open for the host to tick
  them. README.md says that every kind that you tick stays ticked.
- What it did: the question closes as if it had been answered, and the chocolate has only dairy and
  soy. The form says "Suits everyone on the list".

**6. Mending a typo in a correction drops the kinds that you ticked.**

- Input: add a Cake of "chocolate". Tick tree nuts by its tag button, press Done, and tick the list
  as complete. Correct the name to "dark choclate" and press Enter. Without answering the question,
  correct that to "dark chocolate", press Enter, and Save.
- Right answer: the Cake still has tree nuts, as it does after one correction, or it's unknown until
  the host answers. README.md's rule 13 holds of each step alone, but the host never took the nuts
  back. Unlike in bug 3, the new name isn't in the dish already.
- What it did: the question about "dark choclate" has nothing ticked, and goes unanswered when the
  typo is mended. The form says "Suits everyone on the list", and desserts are "Covered".

**7. Escape discards an entry that's still being typed, without asking.**

- Input: on the example, edit Tom. Type "peanuts and shellfish" under "Anything else to avoid", and
  press Escape once.
- Right answer: "Discard what you've entered?", as it asks if Enter was pressed first. README.md says
  that Escape or a reload asks before discarding a changed form.
- What it did: the form closes, and Tom still eats anything. The page doesn't guard that entry
  against a reload either. Escape does the same to "beef mince" in the Famous chili's ingredients.

### For the owner to decide

- **A shortage can fall on the guest who's hardest to cook for,** though README.md says the easiest.
  Ann avoids peanuts, Bob is vegan and Cy eats anything, in that order. With a Dal for 1 and a beef
  and peanut stew for 1, Ann gets the Dal, and the ask is for a vegan main.
- **"Goat's milk" ticks meat** as well as dairy, with no question, so that guest is refused all meat.
- **A kept name misses itself with other punctuation** (Limits, 2). "E102" passes "E-102", "E 220"
  passes "E220", "red 40" passes "Red #40", and "m&m's" passes "M&Ms".
- **Long lists are slower than README.md's times.** A save took 11 s with 100 guests and 60 dishes,
  where README.md suggests about 2 s. Each dish had 15 ingredients like "2 tbsp finely chopped
  basil", a third of the lists weren't complete, and ten guests avoided 30 foods each. With 30 guests
  and 20 such dishes, it took 0.4 s.
- **A long unclear entry makes the guest's form scroll sideways on a phone,** as "anything fried in
  the same fryer as breaded things" does at 390 pixels.
