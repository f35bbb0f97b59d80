# Potluck Without Gaps

A potluck sheet that checks whether every guest, whatever their diet, can put together a whole meal:
a starter, a main, a side and a dessert. It's a web page with no server, and keeps the sheet in your
browser. It's written in Stet, whose pages are experimental.

    stet run --watch    # serves the page, and prints its address (needs Node 22.15 or later)
    stet test           # runs the tests, a few of them in Chromium (--scripts adds test/print.mjs)
    stet prove          # proves the claims
    stet release        # writes the site to site/dist

## Limits

In all but the last two, the wrong food can be on a plate, in an idea or on a card while every claim holds.

1. **Your answer about an ingredient is believed.** "Peanut sauce" starts with peanuts ticked, and
   meat with pork and beef, but a kind that you untick is taken not to be there.
2. **A name doesn't find what's made from it, or a more general or related name.** "Tomato" doesn't
   find ketchup, "chickpeas" hummus, "corn" polenta, or "red lentils" lentils. "Peppers" misses
   capsicum, "bell pepper" misses "2 peppers", and "black pepper" misses "salt and pepper". No list
   would be complete, and the guest's form says so.
3. **Nor does it find another spelling of itself.** "Passion fruit" misses passionfruit, "garbanzo
   beans" chickpeas, "E102" "E-102", "red 40" "Red #40", and "m&m's" "M&Ms".
4. **Only regular plurals are found, and only at the end of a name.** "Goose" misses geese, and
   "heart of palm" misses "hearts of palm".
5. **A list of things to avoid that has no commas can lose a food,** with no question, since a longer
   name wins. "Soy milk egg" doesn't tick dairy, and "vegetarian cheese allergy" doesn't tick meat.
6. **An entry that's all filler is dropped,** with no question. "Severe allergy" restricts nothing.
7. **An idea is judged by its ingredients, and not its name,** as any dish is. Garlic bread, whose
   list says baguette, is offered to a guest who avoids "bread", and then counts for them.
8. **The pantry can take a name for the wrong thing.** "Frozen chili" is taken for the pepper, so
   you aren't asked about it, and its card can say Vegan.
9. **A saved dish keeps the kinds that it was saved with.** Neither a correction to the pantry nor
   the rules for an ingredient's question change one that's already answered. So an older sausage
   with only meat still suits a guest who avoids pork.
10. **A form still saves after another tab has removed its guest or dish, or replaced the sheet.** So
    a dish that was taken off the menu can come back, and be counted.
11. **A sheet that can't be read isn't offered as a file.** You're told, and at the next change its
    text moves to the storage key `party.unread`, which the page never shows. A browser that's killed
    can also lose its last minute of saves.
12. **A long entry that the page doesn't understand makes the guest's form scroll sideways on a
    phone,** as "anything fried in the same fryer as breaded things" does at 390 pixels.

## Using it

It opens on an example that has three gaps to close. **New potluck** starts your own.

- **Add the guests,** with their diets, arrival times and any limit on their cooking, and yourself
  too. Each gets a plate on the table. Click a plate to see what's on it, and why the other dishes
  aren't.
- **Menu** is where dishes go. A course that falls short names the dishes that it needs, each with
  ideas and a cook. It also says if more of a dish, a later serving time or a missing list would help.
- **Guests** lists everyone's likely plate, and their servings against their limit. **Requests** has
  a message to copy for each cook.
- **On the day** has the order of events, the servings to put aside, and dish cards to print.

The last 100 changes can be undone until you reload, or another tab changes the sheet. The **⋯** menu
sets the times, the host's limit and the smallest and largest dish, saves the sheet to a file, or
opens one. Escape or a reload asks before discarding a changed form, and a guest's entry or an
ingredient that's still being typed is a change. Escape first closes a list of suggestions, or takes
back a name's correction. A form won't save if its guest, dish, times or limits have been edited
elsewhere since it opened.

With short lists, a change takes about 0.1 s with 30 guests and 20 dishes, 1 s with 120 and 60, and
6 s with 200 and 120, where every course falls short. It can be twice that if most guests have a typed
entry. **Long lists are far slower.** If ten guests avoid 30 foods each, and each dish has 15
ingredients like "2 tbsp finely chopped basil", a change has taken up to 3 s with 30 guests and 20
dishes, and 10 to 20 s with 100 and 60. Hundreds of asks are slow too: 800, for 200 guests and a
largest dish of 1, take over 2 s.

## What's proved

These hold for every sheet, and the files are in site/src/rules. The proofs are about the answers.
They don't say that the code always gives one, that a form passes on what you meant, or that the page
draws the answer rightly.

**The plates**

1. **No serving is counted for two guests.** A guest gets at most one serving of a course, and no
   dish goes to more guests than it has servings (plan.stet). Each plate holds just what that
   sharing gave it (meal.stet).
2. **A dish with unlisted ingredients never counts for someone with a restriction.** It's unlisted
   if its list is empty, isn't ticked as complete, or has something whose contents aren't known
   (diet.stet, plan.stet). A restriction is a diet, a ticked kind, or a word that's looked for.
3. **A course is covered exactly when there are guests, and all can be given a suitable serving at
   once,** from dishes that arrive in time. When it isn't, no other way of sharing would feed more of
   them (plan.stet, by way of sharing.stet and buffet.stet).
4. **Nobody is given a dish that's listed with a kind of food that they avoid.** Nor are they given
   one that has a word that they avoid, such as kiwi, anywhere in an ingredient's name. The only
   exceptions are rules 3 and 4 of "Anything else to avoid" (diet.stet, entry.stet, meal.stet).
   - That takes in the word's regular plural, and a plural's singular, if the singular has at least
     three letters. So "bay leaf" finds "2 bay leaves", and "octopuses" finds octopus.
   - The proof trusts Stet's library to drop capitals and accents, and the pantry for which names it
     knows and what they contain.
   - Only tested: finding a food by another name, the kinds that a word stands for, and telling a
     whole word from a part of one.

**Entries of things to avoid**

5. **A known name counts, whatever is typed around it,** unless it's part of a longer one, as milk is
   in "soy milk". It's added to what the guest avoids, and ticks its kinds even if it was listed
   already. **No other word is dropped,** unless it's filler (words.stet, entry.stet, avoidance.stet).
   - Only tested: the tidying of capitals, accents, spaces and dashes that comes first, which
     characters are letters, which words are filler, and which names are known.
   - Also only tested: that the form notices each way of entering a listed word, and that a kind
     otherwise stays unticked.
6. **No guest is saved with wording that's neither known nor kept** (site/src/app.stet). That leaves
   out the example, and bringing back a sheet from storage, a file or Undo. Reading an entry never
   changes the diet, unticks a kind or keeps a name. Ticking or unticking a kind changes no other
   (food.stet).
   - Only tested: that the question is shown, that it takes the Keep button to keep a name, and that
     a press on a box goes by what the box showed.
7. **Opening an older sheet adds the known names in every guest's entries, and changes no dish**
   (avoidance.stet). The step that adds them never lets through a dish that was refused. The step
   after it drops only an entry that has nothing to look for, such as "vegan!".
   - Only tested: the kinds that the names tick, and that the opened sheet keeps the rest of each
     guest's details, including their diet and ticks.

**The advice**

8. **Everyone who'd go without a course is in exactly one of its asks, and nobody else is. If every
   ask is brought as asked, the course is covered** (gaps.stet, asks.stet).
   - An ask is due when the first of its guests eats, and its ideas suit them all.
   - No ask takes anyone past their limit, or wants a dish before its cook arrives. No ask that has
     a cook is larger than the largest dish.
   - For the guests who'd go without, no other choice of cooks leaves fewer servings with nobody to
     bring them. Letting different guests go without might, so "Nobody is free to bring it" doesn't
     mean that the course can't be covered.
   - An ask is never for fewer than its guests. One that has a cook is rounded up to the smallest
     dish and no further, and stops short only at the largest dish or its cook's limit. One that has
     no cook isn't rounded up, and nor is any if the smallest dish is 1.
   - The smallest dish changes no plate and no course's count. Dividing a gap into asks ignores it,
     and rounding an ask up changes only its size.
   - The dish that's made from an ask has its cook, its size and its first idea's recipe, and isn't
     yet agreed.
   - Only tested, about rounding: that the finished asks keep their cooks, guests, times, needs and
     ideas, that advice doesn't change, and which of a cook's asks is rounded up first.
   - Also only tested: that an ask has no needs beyond its guests', that a course has at most one
     ask without a cook, that the button adds the dishes, and how an ask appears on the menu, in the
     request and in the form.
9. **More of a dish, or a later time, feeds exactly as many more as it says** (remedies.stet). No
   stretch goes past the largest dish or its cook's limit. No advice moves starters to later than
   mains, or a course to later than desserts.
   - Only tested: that each is found when it would help, that the stretch or the wait is the least
     that does the most good, and how many a finished list may feed. A course shows at most three.
10. **A guest's serving is put aside if they come after it goes out, or if they have a restriction
    and the others could finish all that they can have** (schedule.stet). This supposes that each
    guest takes one suitable serving, though they may wait for a late dish. Only the dish on their
    plate is put aside for them, and the order of events says so only when that dish goes out.
    - Only tested: that the order of events leaves none out, that no more is put aside than that,
      and that those who eat anything still get a serving of a covered course, if all eat on time.
11. **A dish's card is given just the kinds that its ingredients are listed with,** and the
    strictest diet that the dish suits (diet.stet).

**An ingredient's question**

12. **A new ingredient that the pantry doesn't know starts out unknown** (listing.stet). **Its
    question opens with every kind that its name shows,** and an answered one opens with just its
    answer (question.stet). The name is read as in 5, with the same gaps. Every kind that you tick
    stays ticked, and the only ones added are pork and beef, when you tick meat without either.
    An answer changes only the ingredient that it names (listing.stet).
    - Only tested: that the form keeps the ingredient unknown until you answer, and then saves
      what's ticked, and that the answer names the ingredient that the question did when you pressed.
13. **Correcting an ingredient's name keeps the kinds that you ticked for it,** however often it's
    corrected. They're on the ingredient, or ticked in its question if it's unknown. A new name has
    all that the pantry says of it, and one that's listed already loses nothing (listing.stet,
    question.stet).
    - Only tested: that the form tells a correction to a listed name from a removal, and that your
      kinds go to no other ingredient.

**The sheet**

14. **No dish is expected from someone who isn't coming, and saving a guest or a dish loses no
    other.** Removing a guest removes just them and their dishes, and removing a dish just that
    (party.stet).

A sheet from storage or a file is **checked when it's read,** and refused if it repeats an id, has a
dish whose cook isn't coming, or has servings, limits or times out of range.

## What's only tested

Besides where each proof stops:

- **The pantry,** which was written by hand, for typical products. pantry.tests has a second list,
  also by hand, of the sources of each kind of food, and the shelves have to agree with it both
  ways. A food that's missing from that list could still be shelved as harmless. The form shows what
  the pantry says, and you can correct it.
- **Printing,** in Chromium alone. Page tests read the printed cards, and check that a long one
  isn't cut off. test/print.mjs presses Print, and checks in a PDF of the example that no card is
  split between sheets, and that the ink is dark even in dark mode.
- Who goes without when there's too little, and which suitable dish each guest is likely to take.
- Which ask each serving goes to, who is asked, and which ask gets a cook's last spare servings.
  asks.tests compares those with a plain model.
- The choice among ideas, the requests and the order of events.
- All that the page draws, and its forms, undo, storage and files.

Nothing here knows about traces, shared pans, or whether food is halal or kosher.

## Sharing out the cooking

**Limits.** Each guest, and the host, can have a limit on the servings that they cook in all: 0 to
999, or blank for none. 0 shows as "Not cooking". Their dishes on the menu count toward it. You may
save a dish that goes past it, with a warning, and it still counts as food. The potluck also has a
largest dish to ask for, from 1 to 999. Older sheets and new ones start with 10, and no limits.

**Asks.** A gap becomes one or more asks, each for one dish from one cook. The missing servings of
all courses are taken in order of when they'd be eaten, then by course, then guests with a
restriction first, then by the guest list. Each goes to the first of these that's possible:

1. An ask of that course that's smaller than the largest dish, and whose cook has a serving to
   spare, counting all their dishes and asks.
2. A new ask, from a guest who's there in time and has a serving to spare. That's whoever has fewest
   dishes and asks, then one who isn't going without that course, then the first on the list.
3. A new ask from the host, if they have a serving to spare.
4. The course's one ask that says nobody is free to bring it, however large. It's in no request, and
   its ideas open the form with the host as cook. It only means that nobody can cook for those
   guests in time. Someone who comes later might still cook for another guest, and so free a serving.

An ask has the needs of just its own guests, and is due when the first of them eats. It shows on the
menu, in the order in which the asks were made, and goes in its cook's request. An idea that's on
the menu, or that leads an earlier ask, is offered only if no other suits. Asks aren't food, and
cover nothing.

**Nobody cooks for one.** The potluck has a smallest dish to ask for, from 1 to 999. New potlucks and
the example start with 4, and older sheets open with 1. Once all the asks have been made as above,
each that has a cook and is smaller than that is rounded up to it. It still names just those who'd
go without, and says how many servings are over, as in "3 to spare". Once on the menu, those are
food like any other. Dishes that you enter can be any size, and advice takes no notice of it.

Rounding up never goes past the largest dish or the cook's limit, so an ask can stay below the
smallest dish. It gets what fits. If a cook has too little room for all of their asks, those that
were made first are rounded up first.

**Advice** is for the whole course, and is shown once, with its last ask. It stretches a dish no
further than the largest dish, or than its cook's limit allows, counting just their dishes. It
offers what fits.

**Put these on the menu** turns every ask that has a cook and an idea into a dish: its first idea,
with that cook and that many servings. It says which asks it left, and one Undo takes it all back.
The button shows while there's such an ask. Those dishes count like any other, but each is marked
"Not yet agreed", on its printed card too, until you save its form. Stretching one doesn't agree it.
The table's verdict says how many there are, even beside "No gaps!".

So these must always hold:

- No ask or advice takes anyone past their limit, or wants a dish before its cook arrives. Once it's
  settled who goes without, no other choice of cooks within those bounds would leave fewer servings
  with nobody to bring them.
- Everyone who'd go without a course is in exactly one of its asks. If every ask is brought as
  asked, the course is covered.
- No ask that has a cook is larger than the largest dish.
- An ask is never for fewer than its guests, and its size is the same on the menu, in the request,
  in the form that it opens and in the dish that it becomes.
- The smallest dish changes no plate and no course's count until a dish is added. With a smallest
  dish of 1, nothing is rounded up.

## What's in an ingredient

You're asked about each ingredient that the pantry doesn't know. Until you've answered, its dish
counts for nobody with a restriction.

- **The question opens with the kinds that the name shows,** and says so. Those are the kinds of
  each known ingredient or kind of food that it holds as whole words, read as a guest's entry is. So
  "peanut sauce" starts with peanuts, and "light coconut milk" with nothing. A diet's name ticks
  nothing, and nor does "celiac".
- **Those ticks aren't an answer** until you confirm or change them. You may untick any, and are
  then believed. It takes **None of these** to say that an ingredient has no kinds.
- **Ticking meat ticks pork and beef too,** unless one of them is ticked already, and the word "meat"
  in a name starts with all three. You may untick either. The pantry's chicken, lamb and the like
  are just meat, also inside a longer name.
- **An answer counts only for the ingredient that the question named when you pressed.** If you were
  correcting its name, it's as if you had answered first. So the new name has what you ticked and all
  that the pantry says of it, and you're asked again if the pantry doesn't know it.
- **The kinds that you ticked follow an ingredient through corrections,** saved or not, until you
  untick them or remove it. While its name is unknown, they're ticked in its question. If it's
  corrected to a name that's listed already, that one gains them. If you type several names in its
  place, they go to the first.

So these must always hold. An ingredient that the pantry doesn't know stays unknown until you answer
for that very ingredient. And correcting names never silently loses a kind that you ticked.

## Anything else to avoid

1. **Punctuation and surrounding words never hide a food.** If an entry holds, as whole words, an
   ingredient, kind of food or diet that the page knows, that counts as if it had been typed alone.
   It ticks the kinds that it stands for, and is looked for in ingredients' names, except as below.
   A kind that you untick stays so until you enter such a word again, listed or not. A longer known
   name wins over its parts, so "coconut milk" doesn't mean dairy, though "coconut/milk" does. Only
   spaces or a hyphen join a name's words in that way.
2. **Wording that the page doesn't understand is put to you,** such as "halal", "GF" or "penuts".
   The guest isn't saved until you remove it, or choose to keep it as a name to look for. Pressing
   Save or Enter again isn't that choice. Filler such as "no", "severe" or "allergy" needs no
   question, and a kept name isn't asked about again for that guest.
3. **A diet counts only by the kinds that it ticks,** and so do "gluten", "dairy", "lactose",
   "celiac" and "coeliac". They aren't looked for in names, so vegan butter can suit "vegan". With
   all its kinds unticked, such a word restricts nothing.
4. **Any other word that stands for kinds isn't found as just part of a word,** in an ingredient
   that the pantry knows, if neither the pantry nor the dish gives it any of those kinds. So "egg"
   passes eggplant. It still refuses eggnog, whatever was ticked, and "milk" refuses coconut milk.
5. **"Nut" and "nuts" go unsaid** while peanuts and tree nuts are both ticked, in gaps and requests
   too. The words of rule 3 are never said, since their kinds speak for them.

So three things must always hold. A guest is never given a dish that's listed with a known ingredient
that you named for them to avoid, whatever was typed around it, short of a longer name. Wording that
the page doesn't understand is never accepted or dropped without your being told, unless it's filler.
And a guest loses a ticked kind only when you untick a box that already showed its tick.

**Matching by name has limits.** A name is only found where its letters appear in an ingredient's
name, allowing for capitals, accents, regular plurals and the pantry's short list of other names, such
as aubergine for eggplant. Regular means -s; -es after s, x, z, ch, sh or o; -y to -ies; and -f or -fe
to -ves. That works both ways, and for kept names too. So "tomato" finds tomato paste but not ketchup,
and a kept "citrus" or "penuts" finds no lemons or peanuts. Tick kinds of food, or name the
ingredients, wherever you can. It also errs toward refusing: "apple" finds pineapple, "roses" finds
prosciutto, a plain "pepper" may be any pepper, and "goat's milk" ticks meat. "Fish is fine" counts as
fish to avoid, though you're asked about the rest.

An older sheet may have entries that weren't read this way. The known names in them count as soon as
it's opened, and a notice at the top of the page leads you to any wording that's still unclear.

## Where the brief was silent

- Guests eat a course when it's served, or on arriving if that's later. A dish arrives with its
  cook, and counts only for those who eat then or afterward. The host's dishes are always in time.
- The day runs from 4 am to 4 am, so half past midnight comes after dinner.
- Guests with a restriction are served first, and then the rest, each in order of arrival and then
  of the list. How strict a restriction is doesn't count, so a vegan may go without while someone
  who only avoids peanuts is served.
- Advice never moves starters to later than mains, or any course to later than desserts, though the
  same time is fine. Of the times that are left, it offers the shortest wait that does the most good,
  or nothing if none helps. You can still set any times by hand.
- The smallest dish may be set above the largest, and then asks are rounded up to the largest.
- The host's limit is for the dishes that are "from the host". If you're on the guest list too, that
  entry has a limit of its own.
- The Guests tab counts the servings on the menu, and not those that are only asked for.
- Removing a guest removes the dishes that they were bringing.
- Dishes that have the same name are shown with their cooks, as in "Brownies (from Sam)".
- An ingredient is saved as it's typed. A suggestion counts only if it's clicked or moved to.

## The code

site/src/rules has the rules, with no vars or views. sheet.stet and dialogs.stet hold the state, and
site/src/views draws it. Both forms draw MultiSelect through entry_field.stet, which reports the
entries that the widget drops as repeats. The page uses Stet's look, data table, dialogs, tabs,
menus, toasts, tooltips, shortcuts, MultiSelect, uploads, avatars, icons and undo. It leaves out
extra/sortable, since there's no order of dishes for a host to choose, and a dish seldom changes
course.
