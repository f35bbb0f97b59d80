# Potluck Without Gaps

A potluck sheet that checks whether every guest, whatever their diet, can put together a whole meal:
a starter, a main, a side and a dessert. It's a web page with no server, and keeps the sheet in your
browser. It's written in Stet, whose pages are experimental.

    stet run --watch    # serves the page, and prints its address (needs Node 22.15 or later)
    stet test           # runs the tests, a few of them in Chromium
    stet prove          # proves the claims
    stet release        # writes the site to site/dist

## Using it

It opens on an example that has three gaps to close. **New potluck** starts your own.

- **Add the guests,** with their diets and arrival times, and yourself too. Each gets a plate on the
  table. Click a plate to see what's on it, and why the other dishes aren't.
- **Menu** is where dishes go. A course that falls short names the dish that it needs, with ideas and
  a cook. It also says if more of a dish, a later serving time or a missing list would help.
- **Guests** lists everyone's likely plate, and **Requests** has a message to copy for each cook.
- **On the day** has the order of events, the servings to put aside, and dish cards to print.

Every change can be undone until you reload, or another tab changes the sheet. The **⋯** menu saves
the sheet to a file, or opens one.

## The rules

These are **proved** for every sheet, in site/src/rules:

1. **No serving is counted for two guests.** A guest gets at most one serving of a course, and no
   dish goes to more guests than it has servings (plan.stet).
2. **A dish with unlisted ingredients never counts for someone with a restriction.** It's unlisted
   if its list is empty, isn't ticked as complete, or has something whose contents aren't known. Nor
   is anyone given a dish that's listed with a kind of food that they avoid (diet.stet, plan.stet).
3. **A course is covered exactly when there are guests, and all can be given a suitable serving at
   once,** from dishes that arrive in time. When it isn't, no other way of sharing would feed more of
   them (plan.stet, by way of sharing.stet and buffet.stet).

It's also proved that each plate holds just what that sharing gave it, that no dish is expected from
someone who isn't coming, and that a dish which suits the hungry guests' combined needs suits each
of them. Reading an entry of things to avoid never changes the diet, unticks a kind or counts as
keeping a name, and adding the names that an older sheet's entries hid never lets through a dish that
was refused (avoidance.stet). The proofs are about the answers, and don't say that the code always
gives one.

These are **only tested**:

- Recognizing an ingredient by its name, and both rules under "Anything else to avoid". The first is
  tried on the whole pantry and every kind and diet, with drawn words and punctuation around them.
- Who goes without when there's too little, and which suitable dish each guest is likely to take.
- The ideas, the choice of cook, the other remedies, the requests and what to put aside.
- All that the page draws, and its forms, undo, storage and files. Printing isn't tested.

What the pantry says is in each ingredient was written by hand, for typical products. The form shows
it, and you can correct it. Nothing here knows about traces, shared pans, or whether food is halal
or kosher.

## Anything else to avoid

1. **Punctuation and surrounding words never hide a food.** If an entry holds, as whole words, an
   ingredient, kind of food or diet that the page knows, that counts as if it had been typed alone.
   It's looked for in ingredients' names, and ticks the kinds that it stands for, which you can
   untick. A longer known name wins over its parts, so "coconut milk" doesn't mean dairy, though
   "coconut/milk" does.
2. **Wording that the page doesn't understand is put to you,** such as "halal", "GF" or "penuts".
   The guest isn't saved until you remove it, or choose to keep it as a name to look for. Pressing
   Save or Enter again isn't that choice. Filler such as "no", "severe" or "allergy" needs no
   question, and a kept name isn't asked about again for that guest.

So two things must always hold. A guest is never given a dish that's listed with a known ingredient
that you named for them to avoid, whatever was typed around it. And wording that the page doesn't
understand is never accepted or dropped without your being told.

**Matching by name has limits.** A name is only found where its letters appear in an ingredient's
name, allowing for capitals, accents and plurals. So "tomato" finds tomato paste but not ketchup,
"aubergine" doesn't find eggplant, and a kept "citrus" or "penuts" finds no lemons or peanuts. Tick
kinds of food, or name the ingredients, wherever you can. It also errs toward refusing: "apple" finds
pineapple, and "fish is fine" counts as fish to avoid, though you're asked about the rest.

An older sheet may have entries that weren't read this way. The known names in them count as soon as
it's opened, and a notice at the top of the page leads you to any wording that's still unclear.

## Where the brief was silent

- Guests eat a course when it's served, or on arriving if that's later. A dish arrives with its
  cook, and counts only for those who eat then or afterward. The host's dishes are always in time.
- The day runs from 4 am to 4 am, so half past midnight comes after dinner.
- Guests with a restriction are served first, and then the rest in order of arrival. So a shortage
  falls on those who are easiest to cook for.
- Removing a guest removes the dishes that they were bringing.

## The code

site/src/rules has the rules, with no vars or views. sheet.stet and dialogs.stet hold the state, and
site/src/views draws it. The page uses Stet's look, data table, dialogs, tabs, menus, toasts,
tooltips, shortcuts, MultiSelect, uploads, avatars, icons and undo. It leaves out extra/sortable,
since there's no order of dishes for a host to choose, and a dish seldom changes course.
