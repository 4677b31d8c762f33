# Plumbers Your Friends Trust

This web app holds a neighborhood's reviews of tradespeople. You tick the neighbors whose judgment you trust, and each business is rated for you by the nearest circle that has used it: you, then those neighbors, then the people they trust. Each rating shows the chains of names that lead to its reviewers, such as *You → Ben or Carla → Femi*.

A neighbor's page lists whom else they trust, so you can look before you tick. If your circles have used nobody, you can ask the neighbors, who answer with a business that they gave 4 or 5 stars. Moderators correct, close, remove and merge listings.

## Try it
You need Stet, and Node 22.15 or later. Start the server from this folder:

    ADMIN_EMAIL=admin@example.com ADMIN_PASSWORD=a-long-password stet run --watch

When it prints "Open http://127.0.0.1:8081", open that address and follow these steps.

1. Press **Create an account**. Enter `ben@example.com`, the name `Ben` and the password `a-long-password`, and press **Join**.
2. No mail is sent here, so the terminal prints a code under "Your code to join". Enter it, and press **Join** again.
3. Press **Add a business**. Enter `Drip Stop`, choose Plumber, and press **Add business**.
4. Press **Write a review**. Choose 4 stars, enter the job `Fixed a leak`, and press **Post review**.
5. Choose **Sign out** from Ben's menu, and join in the same way as `Ann`, with `ann@example.com`. Drip Stop has no rating for her, since she trusts nobody yet.
6. Open **Neighbors**, and tick **I trust** beside Ben.
7. Open **Businesses**. Drip Stop is now rated **4.0**, with the chain **You → Ben**.

The two settings add an admin, who signs in with that address and password. An admin makes moderators under Accounts, and can demote or disable any other admin. The data is saved in the folder data/, so delete that to start again.

## Working on it
A change has to pass `stet prove --thorough`, and then `stet test --thorough --scripts`. The tests also need Chromium and Python 3.

SPEC.md is the owner's brief, NOTES.md has the detailed rules, and AGENTS.md says how to make a change. The page is in site/src/, and the tests' helpers are in src/helpers/. On the server, start with these files:
- src/ratings.stet works out a rating, and explains the shapes in which it's sent.
- src/state.stet has the saved data, and src/rules.stet has the rules that every change keeps.
- src/access.stet says who may see and do what.
- src/naming.stet says which names are refused, and share/names.stet says how they're compared.

## What's proved
`stet prove --thorough` proves the rules below, in words that src/terms.stet defines. The proofs are about what the server saves and sends. They don't cover the page or a call that panics, and they assume that Stet's store works and that sign-in finds the right person. Unless a rule says that something is accepted, it's only tested that it isn't refused.

### The brief's rules
- **Only you can change whom you trust,** so trusting someone never makes them trust you.
- **A business is rated by the nearest of your circles that has reviewed it,** so a farther circle can't move the rating. It has no rating only when nobody in your circles has reviewed it.
- **Each reviewer in that circle counts once,** at their shortest distance from you, and nobody else counts. The rating is the average of their newest reviews, to the nearest tenth.
- **Every chain is real, and is the shortest.** It names all the friends who link you to that person, and marks those who are disabled. A directory card has the same rating, but names only three reviewers and three friends in each chain, and counts the rest.
- **Only a moderator can change a listing.** Nobody can delete one, and tidying one changes no review.

### Neighbors
You "may see" everyone in your circles, and anyone else who has joined and isn't disabled.
- A tick or an untick changes nothing else. It's only refused if you tick yourself or someone whom you may not see.
- A neighbor's page opens just if you may see them. It lists each person whom they've ticked and you may see, once, apart from you. The number in their row matches that list.
- Your circles are worked out without the ticks that point at you.
- Once you've joined, only you can change your name and street, and nobody can remove your profile.
- Only a moderator can disable or enable someone, and that changes nobody's rating.
- No account is given a name that another has, even a disabled or invited one, or "You", or one with "→". No account or listing is given an invisible name, or one with a control for direction or layout. An admin whom the settings add is the one exception.

### Reviews and listings
- Only you can write, change or delete your review. Writing or changing one saves what you typed, and deleting only takes the reviews that your screen had. None of those changes anything else.
- From a screen that's up to date, you can write or change your review of any listed business, and delete it even if the business was removed.
- The directory has each listed business once, in order of circle and then of rating. Each one's page has the newest review by every author whom you may see, nearest first.
- Those screens and a neighbor's page only have reviews of listed businesses. Your reviews has each removed business that you've reviewed, with no review but yours.
- A neighbor's new listing waits for a moderator, and they can't add one while 50 of theirs are waiting.
- Correcting a listing changes only its details, and setting its status only that, apart from marking it as checked. After a merge, the listing that's kept has the reviewers of both.

### Requests
- Only you can ask or recommend in your name, and you can't ask while three of your requests are open.
- A request is never edited, and one that's saved as closed stays closed. Only you can close yours early, and only you or a moderator can delete it.
- Requests lists as open just those that are under 30 days old, not closed, and not a disabled neighbor's. Anyone's closed request can still be read by its link, unless they're disabled.
- A recommendation is accepted just if the request is someone else's, open and not hidden, you gave the business 4 or 5 stars, and it's listed and not closed. Only you can withdraw it, unless its request is deleted.
- A request's page has just the recommendations that still meet that rule on stars and listings, from authors whom you may see. It has each business once, with the rating and chains of that business's page.
- Nothing done to a request or a recommendation changes a review, a listing, a tick or a profile.

## What's only checked at run time
- The limits on names, stars and texts are checked as each call is read.
- A call panics and saves nothing if an account has no profile, if an invitee's profile says that they've joined, or if the settings' admin lacks an admin's role. The proofs about names and profiles rest on those checks.

## What's only tested
The tests cover the rest. src/histories.tests and src/request_histories.tests compare the server with plain models, on drawn histories of ticks, reviews, tidying, requests and restarts.
- **The page** is only tested. That includes drawing a chain in order, searching, the map, call links, and pointing out lookalikes.
- **Secrets** are only tested. src/access.tests checks that no reply tells you who trusts you, or gives away an email address, a correction, a review of a removed business, a hidden recommendation, or to a visitor, a name that's taken. It doesn't compare how long replies take.
- **Spellings** are only tested: which names count as the same, and which characters are invisible or are controls. So is refusing a business that's already listed, and saving a listing as it was typed.
- **The rest of each list** is only tested: who is among the neighbors, that a neighbor's page has all their reviews, which three a card names, a business's other names, and any order or count that isn't given above. So is counting a neighbor's waiting listings.
- **Closing, deleting and withdrawing** are only tested to take effect, and so is what an author is told of a hidden recommendation.
- **Accounts and roles** are only tested, and so is that each profile agrees with its account. The proofs go by the profiles, and leave out a reviewer who has none.
- **Timing and faults** are only tested: saving an expired request as closed, two reviews from the same instant, screens that are out of date, people acting at once, lost replies, crashes and restarts.

## Limits

### Trust and accounts
- No account is shown who trusts it, but every other neighbor can read those ticks. So a friend, or a second account that has ticked nobody, can tell you.
- If you untick a disabled neighbor and that puts them outside your circles, you can't tick them again until they're enabled.
- A directory card doesn't warn of a disabled reviewer or friend whom it leaves out. The business's page does.
- An invitation still works after the admin who sent it is disabled, even one that makes another admin.

### Names and text
- A name that's given up is free at once, and nobody is told who has taken it. A saved name stays, even if it passes for another.
- Letters that only look alike count as different, so "Ben" with a Cyrillic "е" is accepted beside "Ben". So is "B en", however thin its space.
- "Joe‘s", with U+2018 or U+02BC, counts as a different name from "Joe's".
- "Ben or Carla" is allowed as a name, though in the middle of a chain it reads as two friends.
- A space before a person's name puts it first in a list.
- Two markers on the map can read the same, as "Ben Kim" and "Ben King" do.
- A street in Hebrew or Arabic, or with a direction control, scrambles the numbers beside it.
- A comment with a very long run of combining marks can run out of its card, and make the page scroll sideways.
- A search takes a trade's name with "s" added, takes "&" for "and", and ignores capitals, accents and apostrophes. It guesses no other spelling, so "plumbing" doesn't find every plumber.
- A phone of over 30 bytes is refused, with a message that only asks for 7 digits.
- Two phones with only a space between them, as in "555-0101 555-0102", make one call link that dials both as one number.

### Moderating
- Anyone who confirms an email address may join, so many accounts can flood the directory with 50 listings each, or Requests with three. To make it invitation only, set `anyone_may_join` to false in share/joining.stet and build it again.
- Disabling a spammer leaves their listings in the directory, and those have to be removed one at a time.
- A moderator can't take down a single review. Disabling its author still leaves it in view of those whose circles include them.
- While a request's asker is disabled, nobody can delete it or withdraw from it. It's hidden, and comes back when they're enabled.
- Which listings look alike is a guess. It misses one number with two different extensions, a misspelled name, letters that only look alike, and a name of under four plain letters inside another, as with "ABC" and "ABC Plumbing".
- That guess ignores the names and phones of merged duplicates, whether the business that was kept is listed or removed.
- A listing that's merged while it's removed keeps its name hidden, so no search finds it, and it can be added again with no warning. To have the name found, put it back before merging.
- Changing a listing's trade isn't refused when the name of one of its duplicates is already listed in the new trade.
- Listing to keep shows only a name and a trade, so two listings with one name can't be told apart there, even if one is closed.
- A correction that's waiting when its listing is merged still leads to the duplicate, where a fix changes nothing that neighbors see.

### Size and speed
Every list is sent whole, which suits a neighborhood and not a city. The first three rows here are from a very close neighborhood, in which each chain goes through 149 friends.

| Screen | What it has | Rough time to draw in Chromium |
|-|-|-|
| The directory | 500 businesses and 5,000 reviews | 4 seconds |
| Neighbors | 300 people | 6 seconds |
| A request's page, which keeps whole chains | 120 recommended businesses | 40 seconds |
| The moderators' queue | 1,000 waiting listings | 1 second |
| The moderators' queue | 250 waiting that each look like 240 removed ones | 8 seconds |

Requests and the navigation's count depend on the time, so the server works them out every 2 seconds for each tab that shows them. With 900 open requests, that takes about 50 ms.

## Stet's parts
The page uses the starter's look, data_table, combobox, dialog, menus, toasts, tooltips, avatar and icons. These were left out:
- data_table for the directory, the requests, the neighbors and those whom one trusts, since those are cards and plain lists whose order the app decides.
- tree_view for the circles, since one person can be reached through several friends.
- zoomable for the map, which is only an overview. The list beside it has every chain in words.
- tabs for a business's circles, which are meant to be read together, nearest first.

## Putting it online
Stet's pages are experimental, and `stet doc KNOWN.pages` lists their known bugs.

For a hosting service, run `stet release --verify --target x86_64-linux-gnu` and then `stet deploy docker`, which adds a Dockerfile and out/backup. Ship everything in out/, and give it these settings. `stet doc DEPLOY BACKUPS` has the rest.
- HOST=0.0.0.0 serves other machines, and PORT is 8080 by default. HOSTS lists the names that people call it by, separated by commas, such as notes.example.com or a router's nas.lan or nas.fritz.box. The server refuses any other, apart from an address or a local name such as localhost.
- STET_BEHIND_PROXY=https says that a proxy in front of it handles TLS. With no proxy, as on a local network, set it to `none`. Passwords and cookies then travel unencrypted.
- DATA is the folder that it saves in, which has to be on a disk that lasts. After the first start, set DATA_THERE=1, so that it won't start empty if that disk is missing. Back it up with `out/backup --from FOLDER --to NEW_FOLDER`, and never with cp.
- ADMIN_EMAIL and ADMIN_PASSWORD add an admin. Use an address that's yours, since its mail can reset the password. If no admin can sign in, a new address adds another.
- SMTP is the mail relay's HOST:PORT, and SMTP_LOGIN is user:password@HOST if it needs a login. MAIL_FROM is the sender's address, and SITE_URL is where a mail's links lead.

The Dockerfile and backups haven't been tried with this app.
