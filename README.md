# Potluck Without Gaps

This is a potluck sheet that checks whether every guest, whatever their diet, can put together a
whole meal: a starter, a main, a side and a dessert. You, the host, list the guests and the dishes.
The page shares out the servings, names the dishes that are still needed, and writes a request to
each cook. It has no server, and keeps the sheet in your browser.

If a guest has an allergy, read [what the page can miss](#what-the-page-can-miss) before you rely on
it.

## Running it

It's written in Stet, whose pages are experimental. Run these in this folder:

    stet run --watch    # serves the page, and prints its address (needs Node 22.15 or later)
    stet test           # runs the tests, a few of them in Chromium (--scripts adds test/print.mjs)
    stet prove          # proves the claims, which are rules that are stated in the code
    stet release        # writes the site to site/dist

## Closing the example's gaps

The page opens on an example, "Harvest supper". It has plenty of food, yet the table says "5 of 10
plates are whole". Starters are "Covered", but mains feed 8 of 10, sides 7 and desserts 9.

What a course lacks is its **gap**. The page turns a gap into **asks**, each for one dish from one
cook, and offers **ideas**, which are recipes that would do. It may also give **advice** on doing
without another dish.

1. Click Priya's plate to see what's on it, and why the other dishes aren't. She's vegan, and has
   "No main" and "No dessert". Press **Close**.
2. Under Mains, the ask is "A vegan main for 4", with "Priya and Sam would go without. Ben could
   bring:". Press the idea **Chana masala**, and then **Save** in the form that opens. Mains are now
   "Covered", and "6 of 10 plates are whole".
3. Under Sides, take the advice **Or stretch the Green salad to 9**. Now "9 of 10 plates are whole".
4. One ask is left, "A vegan dessert for 4". Press **Put these on the menu**, which adds Mango
   sticky rice from Priya. The table says "No gaps!", and "1 dish isn't yet agreed." Once she has
   agreed, click that dish's name and press **Save**.
5. Open **Requests**, and press **Copy** beside Ben's name. This is ready to send:

   > Hi Ben! For Harvest supper, could you bring:\
   > • Chana masala (chickpeas, tomatoes, onion, ginger, cumin, sunflower oil) for 4, by 7:00 pm.
   > Please keep it vegan, for Priya and Sam.\
   > If the ingredients change, let me know. Thank you!

## Planning your own

Press **New potluck**, and then **Add a guest** for everyone, yourself included. Give each their
arrival time and diet, and tick the **kinds** of food that they can't have, such as dairy or tree
nuts. Type any other food, such as kiwi, under "Anything else to avoid". Each thing that you type
there is an **entry**. A diet, a ticked kind or a word to look for is a **restriction**.

Add dishes under **Menu**. The page has a **pantry**, a built-in list of common ingredients and the
kinds that each contains. It asks you a **question** about any other ingredient, and an ingredient's
tag button lets you correct the pantry. Tick "That's everything in it" when a list is complete.

**Guests** shows everyone's likely plate. **On the day** has the order of events, the servings to
put aside, and dish cards to print. The **⋯** menu sets the times and the limits on cooking, saves
the sheet to a file, or opens one.

## What the page can miss

The page knows nothing about traces, shared pans, or whether food is halal or kosher. And in each of
these ways, the wrong food can be on a plate, in an idea or on a card, whatever is proved below. So
tick kinds of food, or name the very ingredients, wherever you can.

- **Your answer about an ingredient is believed.** A kind that you untick is taken not to be there.
- **A name doesn't find what's made from it, or a more general or related name.** "Tomato" finds
  tomato paste but not ketchup. "Chickpeas" misses hummus, "corn" polenta, "citrus" lemons, "red
  lentils" lentils, and "peppers" capsicum. "Bell pepper" misses "2 peppers", and "black pepper"
  misses "salt and pepper".
- **A name doesn't find another spelling of itself.** "Passion fruit" misses passionfruit, "garbanzo
  beans" chickpeas, "penuts" peanuts, "E102" "E-102", "red 40" "Red #40", and "m&m's" "M&Ms".
- **Only regular plurals are found, and only at the end of a name.** "Goose" misses geese, and
  "heart of palm" misses "hearts of palm".
- **An entry that has no commas can lose a food,** with no question. "Soy milk egg" doesn't tick
  dairy, and "vegetarian cheese allergy" doesn't tick meat.
- **An entry that names nothing is dropped,** with no question. "Severe allergy" restricts nothing.
- **A dish or an idea is judged by its ingredients, and not its name.** Garlic bread, whose list
  says baguette, is offered to a guest who avoids "bread", and then counts for them.
- **The pantry can take a name for the wrong thing.** "Frozen chili" is taken for the pepper, so you
  aren't asked about it, and its card can say Vegan.
- **A saved dish keeps the kinds that it was saved with,** even if a later version of the page would
  give it more. So an older sausage with only meat still suits a guest who avoids pork.
- **A form still saves after another tab has removed its guest or dish, or replaced the sheet.** So
  a dish that was taken off the menu can come back, and be counted.

The page can also refuse too much. "Apple" finds pineapple, "roses" finds prosciutto, a plain
"pepper" may be any pepper, and "goat's milk" ticks meat. "Fish is fine" counts as fish to avoid,
though you're asked about the rest.

## The rules: what's proved, and what's only tested

A proved rule holds for every sheet, and the files that are named beside it are in site/src/rules.
The proofs are about the answers. They don't say that the code always gives one, that a form passes
on what you meant, or that the page draws the answer rightly. All that the page draws is only
tested, as are its forms, its requests, Undo, storage and files.

### Plates

Guests eat a course when it's served, or on arriving if that's later. A dish arrives with its cook,
and is in time only for those who eat then or afterward. The host's dishes are always in time.

These are proved (plan.stet, meal.stet and diet.stet):

- **No serving is counted for two guests.** A guest gets at most one serving of a course, no dish
  goes to more guests than it has servings, and a plate holds just what that sharing gave it.
- **A dish with unlisted ingredients never counts for someone with a restriction.** It's unlisted if
  its list is empty, isn't ticked as complete, or has something whose contents aren't known.
- **A course is covered exactly when there are guests, and all can be given a suitable serving at
  once,** from dishes that are in time. When it isn't, no other way of sharing would feed more.
- **Nobody is given a dish that's listed with a kind of food that they avoid.**
- A dish's card is given just the kinds that its ingredients are listed with, and the strictest diet
  that the dish suits.

These are only tested:

- Guests with a restriction are served first, and then the rest, each in order of arrival and then
  of the list. How strict a restriction is doesn't count, so a vegan may go without while someone
  who only avoids peanuts is served. Which suitable dish each guest takes is only a likely guess.
- The day runs from 4 am to 4 am, so half past midnight comes after dinner.
- Dishes that have the same name are shown with their cooks, as in "Brownies (from Sam)".

### Entries of things to avoid

A **known name** is an ingredient in the pantry, a kind of food or a diet. **Filler** is a word such
as "no", "severe" or "allergy".

These are proved (words.stet, entry.stet, avoidance.stet and food.stet):

- **A known name counts, whatever is typed around it,** unless it's part of a longer one. Only
  spaces or a hyphen join a name's words, so "coconut milk" doesn't mean dairy, though
  "coconut/milk" does. The name is added to what the guest avoids, and ticks its kinds even if it
  was listed already.
- **No other word is dropped, unless it's filler.**
- **No guest is saved with wording that's neither known nor kept** by you as a name to look for
  (site/src/app.stet). That leaves out the example, and a sheet from storage, a file or Undo.
- Reading an entry never changes the diet, unticks a kind or keeps a name. Ticking or unticking one
  of a guest's kinds changes no other.

These are only tested:

- You're asked about wording that the page doesn't understand, such as "halal" or "GF", and have to
  remove it or press its Keep button. Pressing Save or Enter again doesn't keep it. A kept name
  isn't asked about again for that guest.
- A guest loses a kind only when you untick a box that already showed its tick. It stays unticked
  until you enter a word for it again. Clicking a listed word and leaving it enters it, unless you
  leave by Escape.
- "Nut" and "nuts" go unsaid while peanuts and tree nuts are both ticked, in asks and requests too.
  A word that counts only by its kinds (see below) is never said.
- Tests alone check which names are known and what kinds they stand for, which words are filler,
  which characters are letters, and the tidying of capitals, accents, spaces and dashes.

### Finding a word in a dish

**It's proved that nobody is given a dish that has a word that they avoid anywhere in an
ingredient's name** (matching.stet, spelling.stet and meal.stet). That goes for kept names too, and
there are two exceptions:

- A diet counts only by the kinds that it ticks, and so do "gluten", "dairy", "lactose", "celiac"
  and "coeliac". So vegan butter can suit "vegan". With all its kinds unticked, such a word
  restricts nothing.
- Any other word that stands for kinds isn't found as just part of a word, if the pantry knows the
  ingredient, and neither the pantry nor the dish gives it any of those kinds. So "egg" passes
  eggplant. It still refuses eggnog, whatever was ticked, and "milk" refuses coconut milk.

The proof takes in a word's regular plural, and a plural's singular, if the singular has at least
three letters. So "bay leaf" finds "2 bay leaves", and "octopuses" finds octopus. Regular means -s;
-es after s, x, z, ch, sh or o; -y to -ies; and -f or -fe to -ves. It trusts Stet's library to drop
capitals and accents, and the pantry for which names it knows and what they contain.

It's only tested that a whole word is told from a part of one, and that a food is found by the
pantry's short list of other names, such as aubergine for eggplant.

### What's in an ingredient

These are proved (listing.stet and question.stet):

- **A new ingredient that the pantry doesn't know starts out unknown,** and an answer changes only
  the ingredient that it names.
- **Its question opens with every kind that its name shows,** when that's read as an entry is, with
  the same parts only tested. So "peanut sauce" starts with peanuts, and the word "meat" with meat,
  pork and beef. A question that you've answered opens with just your answer.
- Every kind that you tick stays ticked. The only ones that are added are pork and beef, when you
  tick meat without either, and you may untick them.
- **Correcting an ingredient's name keeps the kinds that you ticked for it,** however often it's
  corrected. While the name is unknown, they're ticked in its question. A new name also has all that
  the pantry says of it, and one that's listed already gains your kinds and loses nothing.

These are only tested:

- The question says which ticks came from the name, and they aren't an answer until you confirm or
  change them. It takes **None of these** to say that an ingredient has no kinds. Until you answer
  for that very ingredient it stays unknown, and then the form saves what's ticked.
- A name shows no other kinds. "Light coconut milk" starts with nothing, a diet's name or "celiac"
  ticks nothing, and the pantry's chicken, lamb and the like are just meat.
- An answer is for the ingredient that the question named when you pressed. If you were correcting
  its name, it's as if you had answered first, and you're asked again if the new name is unknown.
- The form tells a correction from a removal. Your kinds follow an ingredient, saved or not, until
  you untick them or remove it, and go to no other. If you type several names in its place, the
  first comma ends the correction, so only the first name gets them. If you paste several, each gets
  them.
- An ingredient is saved as it's typed. A suggestion counts only if it's clicked or moved to.
- The pantry was written by hand, for typical products. pantry.tests has a second list, also by
  hand, of the sources of each kind, and the two have to agree. A food that's missing from that list
  could still be in the pantry as harmless.

### Asks

Each guest can have a **limit** on the servings that they cook in all: 0 to 999, or blank for none.
0 shows as "Not cooking". The host has a limit for the dishes that are "from the host", apart from
any that they have as a guest. A potluck also has a **largest dish** and a **smallest dish** to ask
for, each from 1 to 999. A new one starts with 10 and 4, and with no limits.

These are proved (asks.stet and gaps.stet):

- **Everyone who'd go without a course is in exactly one of its asks, and nobody else is. If every
  ask is brought as asked, the course is covered.**
- An ask is due when the first of its guests eats, and its ideas suit them all.
- No ask takes anyone past their limit, counting their dishes on the menu, or wants a dish before
  its cook arrives. No ask that has a cook is larger than the largest dish.
- For the guests who'd go without, no other choice of cooks leaves fewer servings with nobody to
  bring them. Letting different guests go without might, as when a latecomer could cook for
  themselves and free a serving. So "Nobody is free to bring it" doesn't mean that the course can't
  be covered.
- An ask is never for fewer than its guests. One that has a cook is rounded up to the smallest dish
  and no further, and stops short only at the largest dish or its cook's limit. One that has no cook
  isn't rounded up.
- The smallest dish changes no plate and no course's count. Dividing a gap into asks ignores it, and
  the rounding that follows changes only an ask's size.
- The dish that **Put these on the menu** makes from an ask has its cook, its size and its first
  idea's recipe, and isn't yet agreed.

Who is asked for what is only tested, against a plain model in asks.tests. The missing servings of
all courses are taken in order of when they'd be eaten, then by course, then guests with a
restriction first, then by the guest list. Each goes to the first of these that's possible:

1. It joins an ask of that course that's smaller than the largest dish, and whose cook has room for
   it, counting all their dishes and asks.
2. It starts a new ask, from a guest who's there in time and has room. That's whoever has fewest
   dishes and asks, then one who isn't going without that course, then the first on the list.
3. It starts a new ask from the host, if they have room.
4. It joins the course's one ask that nobody is free to bring, however large. That's in no request,
   and its ideas open the form with the host as cook.

These are only tested too:

- An ask has the needs of just its own guests. It shows on the menu, in the order in which the asks
  were made, and in its cook's request. It isn't food, and covers nothing.
- A rounded ask keeps its cook, guests, time, needs and ideas, and says how many servings are over,
  as in "3 to spare". Its size is the same on the menu, in the request and in the form that it
  opens. If a cook has too little room to round up all their asks, the first that were made come
  first.
- An idea that's on the menu, or that leads an earlier ask, is offered only if no other suits.
- **Put these on the menu** shows while an ask has a cook and an idea, and adds every such ask. It
  says which it left, and one Undo takes it all back. The dishes count like any other, spare
  servings and all. But each is marked "Not yet agreed", on its printed card too, until you save its
  form, and stretching it doesn't count. The table says how many there are.
- The smallest and largest dish don't bind a dish that you enter. One that goes past its cook's
  limit is saved with a warning, and counts as food. The Guests tab shows servings against limits,
  and counts only those on the menu.

### Advice

It's proved that **more of a dish, or a later time, feeds exactly as many more as it says**
(remedies.stet). No stretch goes past the largest dish or its cook's limit, counting just their
dishes. No advice moves starters to later than mains, or any course to later than desserts, though
the same time is fine.

The rest is only tested. Advice is for the whole course. It is found whenever it would help, and
offers the least stretch of a dish or the shortest wait that does the most good within those bounds.
It takes no notice of the smallest dish. For an unlisted dish, it says how many a finished list may
feed. A course shows at most three pieces of advice, with its last ask.

### On the day

It's proved that **a guest's serving is put aside if they come after it goes out, or if they have a
restriction and the others could finish all that they can have** (schedule.stet). This supposes that
each guest takes one suitable serving, though they may wait for a late dish. Only the dish on their
plate is put aside for them, and the order of events says so only when that dish goes out.

It's only tested that the order of events leaves none out, that no more is put aside than that, and
that those who eat anything still get a serving of a covered course, if all eat on time. Printing is
tested in Chromium alone: a long card isn't cut off, none of the example's is split between sheets,
and the ink is dark even in dark mode.

### The sheet

These are proved (party.stet and older_sheets.stet):

- No dish is expected from someone who isn't coming, and saving a guest or a dish loses no other.
  Removing a guest removes just them and their dishes, and removing a dish just that.
- Opening a sheet from an older version adds the known names in every guest's entries, and changes
  no dish. The step that adds them never lets through a dish that was refused. The step after it
  drops only an entry that has nothing to look for, such as "vegan!".

A sheet from storage or a file is checked each time that it's read. It's refused if it repeats an
id, has a dish whose cook isn't coming, or has servings, limits or times out of range.

These are only tested:

- The names that are found in an older sheet tick their kinds, and its guests keep their other
  details. A notice at the top of the page leads you to any wording that's still unclear. Settings
  that it lacks open as no limits, a largest dish of 10 and a smallest dish of 1.
- The last 100 changes can be undone until you reload, or another tab changes the sheet.
- Escape or a reload asks before discarding a changed form, and text that's still being typed is a
  change. Escape first closes a list of suggestions, or takes back a name's correction.
- A form won't save if its guest, dish, times or limits have been edited elsewhere since it opened.

## Other limits

- **A sheet that can't be read isn't offered as a file.** You're told, and at the next change its
  text moves to the storage key `party.unread`, which the page never shows. A browser that's killed
  can also lose its last minute of saves.
- **A long entry that the page doesn't understand makes the guest's form scroll sideways on a
  phone,** as "anything fried in the same fryer as breaded things" does at 390 pixels.
- **A large party is slow.** With short lists, a change takes about 0.1 s with 30 guests and 20
  dishes, 1 s with 120 and 60, and 6 s with 200 and 120, where every course falls short. It can be
  twice that if most guests have an entry. Hundreds of asks are slow too: 800, for 200 guests and a
  largest dish of 1, take over 2 s.
- **Long lists are far slower.** If ten guests avoid 30 foods each, and each dish has 15 ingredients
  like "2 tbsp finely chopped basil", a change has taken up to 3 s with 30 guests and 20 dishes, and
  10 to 20 s with 100 and 60.

## The code

site/src/rules has the rules, with no vars or views. sheet.stet and dialogs.stet hold the state, and
site/src/views draws it. A file's tests are beside it, and they share the helpers in
rules/samples.tests, rules/sample_entries.tests and views/steps.tests. Spec functions and slow
models repeat the code on purpose, so keep them apart from what they check. The top of
rules/older_sheets.stet lists each shape that an older version saved, and what happens to it.

Both forms draw MultiSelect through views/entry_field.stet, which works out what was entered from
that widget's events. The page also uses Stet's look, data table, dialogs, tabs, menus, toasts,
tooltips, shortcuts, uploads, avatars, icons and undo. It leaves out extra/sortable, since there's
no order of dishes for a host to choose, and a dish seldom changes course.
