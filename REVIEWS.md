# Reviews

## 2027-01-08, of commit 6fc7bcb

I drove the built page in Chromium, with real key, mouse and touch events. I tried odd and pasted
entries, corrections, double clicks, Undo, two tabs, full storage, damaged sheets, and replacing a
sheet and getting it back by Undo and from a file. On 300 random sheets I checked the counts, plates,
asks' sizes, limits, advice, requests and latecomers' servings against a separate model, and found no
difference. With 200 guests and 120 dishes, nothing took over a second.

### Bugs, worst first

Each starts from a new potluck, and ends with a guest being given what they avoid.

**1. Clicking an empty "Can't have" box just after typing that food leaves it unticked.**

- Input: the host brings a main of "rice, almonds", ticked as complete. Add a guest, Ann, and type
  "nut allergy" under "Anything else to avoid", without pressing Enter. Click or tap the "tree nuts"
  box, which is still empty, and Save.
- Right answer: Ann avoids tree nuts, and mains feed 0 of 1. The host said so twice, and never meant
  to untick anything. That's also the answer without the click.
- What it did: tree nuts is left unticked. Ann is saved as "No peanuts or nut", she's given the
  almonds, and mains are "Covered". Likewise, "milk" and a click on dairy lets butter through, and
  "gluten" and a click on gluten saves her as "Eats anything", with flour on her plate.

**2. "Bay leaf" doesn't find "2 bay leaves".**

- Input: Ann avoids "bay leaf", which the page knows and doesn't ask about. The host brings a Pilaf of
  "rice, 2 bay leaves", answers "None of these" for the leaves, and ticks it as complete.
- Right answer: it doesn't suit Ann. README.md says that names are matched allowing for plurals, and
  that a guest is never given a known ingredient that was named for them. Plain "bay leaves" is refused.
- What it did: "Suits everyone on the list", and mains are "Covered". The request reads "Pilaf (rice,
  2 bay leaves) … Please keep it vegan and free of bay leaf, for Ann." So too with "crushed bay
  leaves". A kept "curry leaf" misses "curry leaves", and a kept "octopuses" misses "octopus".

**3. Correcting an ingredient to a name that's already listed drops the kinds that you ticked.**

- Input: Ann can't have tree nuts. Add a Cake of "chocolate, choclate". Tick tree nuts for
  "choclate", press Done, and tick the list as complete. The form says "Doesn't suit Ann". Now
  correct "choclate" to "chocolate", press Enter, and Save.
- Right answer: the Cake still has tree nuts, or the host is asked again. README.md promises one or
  the other for a corrected name.
- What it did: the nuts go with no question. The form says "Suits everyone on the list", and desserts
  are "Covered". The same happens when "chocolate" with added nuts is corrected to a "dark chocolate"
  that's already there.

### For the owner to decide

I saw each of these. They may be deliberate, but could hurt a user.

- **"Nobody is free to bring it" can show when someone is.** Ann comes at 6:00 and isn't cooking. Bob
  is vegan, comes at 7:30 and has no limit. The host is at their limit, and the only main is a Dal
  for 1. Bob gets the Dal, and nobody is free to cook for Ann. Yet a vegan main for 1 from Bob gives
  "No gaps!". README.md's "no other way of asking" holds only once it's settled who goes without.
- **An idea can be the very thing that's avoided.** With "bread" kept as a name, a request reads "A
  side without bread for 4, by 7:00 pm. Garlic bread would be perfect." Its list says baguette. "Put
  these on the menu" adds it, and the verdict is "No gaps!".
- **A list typed without commas can lose a food, with no question.** "Soy milk egg" doesn't tick
  dairy, so butter passes. "Vegetarian cheese allergy" ticks only dairy, so beef passes.
- **Names miss close relations** (Limits, 2). "Chickpeas" passes the pantry's own hummus, "corn"
  passes polenta, and "tomato" passes ketchup. "Peppers" passes capsicum, "black pepper" passes "salt
  and pepper", and "bell pepper" passes "2 peppers". A kept "garbanzo beans" passes chickpeas, and a
  kept "passion fruit" passes passionfruit.
- **An older sausage with only meat ticked** still goes to a guest who avoids pork (Limits, 3).
- **"Frozen chili" is taken for the pepper,** so it's marked Vegan with no question.
- **An entry that's all filler vanishes.** "Severe allergy" saves a guest with no restriction, and
  the host isn't asked what the allergy is to.
- **A form still saves after another tab has removed its dish or replaced the sheet.** The removed
  dish comes back, and the old potluck's guest joins the new one.
- **A course shows at most three pieces of advice.** Three stretches that each fed 2 more hid an
  unlisted main for 9, whose list might have covered the course.
- **The notice about an unreadable sheet goes at the first change** (Limits, 4), and the page then
  gives no way to get that sheet back.
