# Plumbers Your Friends Trust

A neighborhood's reviews of tradespeople. You tick the neighbors whose judgment you trust, and each business is rated for you by the nearest circle that has used it: you, then those neighbors, then the people they trust. Each rating shows its chains of names, such as *You → Ben or Carla → Femi*. A neighbor's page lists whom else they trust, so you can look before you tick. If your circles have used nobody, you can ask the neighbors, who answer with a business that they gave 4 or 5 stars. Moderators correct, close and merge listings.

    ADMIN_EMAIL=you@example.com ADMIN_PASSWORD=… stet run --watch

Then open http://127.0.0.1:8081. The settings add an admin, who makes moderators under Accounts, and can demote or disable any other admin. Neighbors join with a mailed code, which `stet run` prints. A built server prints it if you set SMTP=log. `stet run --watch` and the tests need Node 22.15 or later, the test of how a chain is drawn needs Chromium, and test/close_neighborhood.py needs Python 3.

NOTES.md has the rules and the open questions. In the code, start with src/ratings.stet, then src/state.stet for the data and its rules, and src/access.stet for who may see what. Asking is in src/requests.stet, answering in src/recommendations.stet, and what a reader is shown of the answers in src/shortlists.stet. share/names.stet says which names count as the same, and src/naming.stet which are refused. The page is in site/src/.

## What it doesn't prevent
- Nobody can take another account's name, but a name that's given up is free again. And letters that only look alike count as different, so "Ben" with a Cyrillic "е" is accepted beside "Ben". So is "B en", however thin its space. A saved name stays, even if it passes for another.
- "Ben or Carla" is allowed as a name, though in the middle of a chain it reads as two friends.
- A directory card shows three chains, and doesn't warn of a reviewer whom it leaves out. Each chain names three linking friends, and counts the rest. If a fourth reviewer or friend is disabled, that's marked on the business's page.
- Two markers on the map can read the same, as "Ben Kim" and "Ben King" do. The list beside it has their whole names.
- A search takes a trade's name with "s" added, takes "&" for "and", and ignores capitals, accents and apostrophes. No other spellings are guessed, so "plumbing" doesn't find a plumber who doesn't say that.
- Which listings look alike is a guess. It misses one number with two different extensions, as in "555-0199 ext 2" and "555-0199 ext 3". It also misses a misspelled name, letters that only look alike, and a name of under four plain letters inside another, as with "ABC" and "ABC Plumbing", or "A1" and "A-1".
- The moderators' queue compares a new listing with a removed business's own name and phone, and not with those of the duplicates that were merged into it.
- Anyone may join, and each account can have 50 listings waiting, so many accounts can still flood the directory, or Requests with three each. To make it invitation only, set `anyone_may_join` to false in share/joining.stet and build it again. Moderators then invite everyone under Accounts.
- While a request's asker is disabled, nobody can delete it or withdraw a recommendation from it, not even a moderator. It's hidden from everyone, and comes back when they're enabled.
- No account is shown who trusts it, so you're left out of the list and the number of those whom a neighbor trusts. But every other neighbor sees you there. So a friend can tell you who trusts you, and a second account can read it without ticking anyone.

## What's proved
`stet prove --thorough` proves the rules below. src/terms.stet defines the words that their claims use. They share these limits:
- The proofs are about what the server saves and sends. They don't cover the page, or a call that panics, and they assume that Stet's store works and that sign-in finds the right person.
- Which spellings count as the same name, which texts count as invisible, and which characters are direction controls, is only tested. The tests try every character that Unicode lists as ignorable, a control or a space.
- Unless a rule says when something is accepted, it's only tested that it isn't refused.

Below, the people whom you "may see" are everyone in your circles, and anyone else who has joined and isn't disabled.

Of every change that the server can make, and checked again as each one is saved:
- Only you can change whom you trust, so trusting someone never makes them trust you.
- Only you can write, change or delete your review, and tidying a listing changes no review.
- Once you've joined, only you can change your name and street, and nobody can remove your profile. Only a moderator can change anything else in someone else's profile, or mark one as disabled or enabled.
- No account is given a name that another has, even a disabled or invited one. Nor is it given "You", an invisible name, or one with "→", a direction control or a separator of lines. The one exception is an admin whom the settings add.
- No listing is given an invisible name, or one with a direction control or a separator of lines.
- Only a moderator can change a listing or clear a correction, and nobody can delete a listing.
- A neighbor's new listing is marked as waiting for a moderator, and they can't add one while 50 of theirs are waiting. Counting those is only tested.
- A listing is only merged into one that exists and isn't itself merged.
- Only you can ask or recommend in your name, and you can't ask while three of your requests are open.
- A request is never edited, and one that's saved as closed stays closed. Only you can close yours early, and only you or a moderator can delete it.
- Only you can withdraw your recommendation, unless its request is deleted.
- A change to a request or a recommendation changes no review, listing, tick or profile, and so no rating.

Of what you're sent, going by the saved ticks and reviews:
- A business is rated by the nearest of your circles that has reviewed it. Every reviewer in that circle counts once, and nobody else counts. It has no rating only when nobody in your circles has reviewed it. So neither a farther circle nor disabling an account can move a rating.
- The rating is the average of those reviewers' stars, to the nearest tenth, or your own stars if you've reviewed it. Each person's newest review is used, of the business or of a listing that was merged into it.
- Every chain is the shortest one, and names all the friends who link you to that person, and no others. It has their saved names, and marks just those who are disabled.
- A directory card is the exception. It has three of the reviewers who count, or all if there are fewer, and says how many count. Each of its chains names three of the friends who link you to that reviewer, or all if there are fewer, and the names and the number add up to the whole chain. That they're the first three by name is only tested.
- A neighbor's page opens if you may see them, and not otherwise. It lists each person whom they've ticked, once, and nobody else. It leaves out you, and anyone whom you may not see, so the list doesn't tell you who trusts you.
- The number in a neighbor's row is the number of people whom their page lists for you.
- The directory has each business that isn't merged or removed, once, in order of circle and then of rating. Each has a page, with the newest review by every author whom you may see, nearest first.
- The directory, a business's page and a neighbor's page only have reviews of listed businesses. Your reviews has each removed business that you've reviewed and no other, and no review of it but yours.
- Each recommendation on a request's page was made there by its author, of that business or a listing that was merged into it. It shows their newest review, which has 4 or 5 stars, and the business is listed and not closed. Every such recommendation is there if you may see its author, and not otherwise.
- A request's page has each business once, with the same rating and chains as that business's page. Under each business, the nearest recommenders come first. The order of the businesses is only tested.
- Requests lists as open just those that are under 30 days old, not closed, and not a disabled neighbor's. Any request that isn't a disabled neighbor's can be read by its link.
- Your circles are worked out without the ticks that point at you. That no reply gives those away by some other means is only tested.

Of what a neighbor or a moderator does:
- A tick or an untick changes just that one tick. It's only refused if you tick yourself or someone whom you may not see.
- From a screen that's up to date, you can change your street and keep your saved name, whoever else has it.
- Writing or changing a review makes what you typed your newest review of that business, and changes nothing else, not even your review of a merged listing.
- Deleting leaves you with no review of that business. It only removes the reviews that your screen had as you decided, and changes nothing else.
- A first review is accepted for a listed business, and so is a change from a screen that's up to date. Both are refused for a removed one. From a screen that's up to date, you can delete your review of either.
- Disabling or enabling an account changes only that mark in its profile. The same reviewers count for every reader, with the same reviews, so nobody's rating changes.
- Correcting a listing changes only its details, and setting its status only that. Either one marks it as checked, which is all that passing it does.
- From a screen that's up to date, a moderator who keeps a listing's name and trade can correct its phone, whatever that name is.
- After a merge, the listing that's kept has the reviewers of both. Merging and separating change no listing's details or status.
- A request is saved as you typed it. It's refused if it looks blank or you have three open, and is otherwise accepted.
- A recommendation is accepted if the request is someone else's, open and not hidden, you gave the business 4 or 5 stars, and it's listed and not closed. Otherwise it's refused. It's saved with the listing that you named.

## What's only checked at run time
- The limits on names, stars and texts, as each request is read.
- That someone whose invitation is sent again or withdrawn doesn't have a joined neighbor's profile. The call would panic and save nothing, and the proof about names rests on that.
- That an admin whom the settings add has an admin's role, by which the rule on names knows them.
- That an account has a profile, when it's disabled or enabled or its password is set by a link.

## What's only tested
`stet test --thorough --scripts` covers the rest.
- That a profile agrees with its account, about who has joined and who is disabled. The proofs go by the profiles, and leave out a reviewer who has none.
- Who is in the list of neighbors, that a neighbor's page has all their reviews, the order of those whom they trust, the counts of reviews, a business's other names, whether it shows as closed, and the rest of each list's order. src/histories.tests compares those and the ratings with a plain model, on drawn histories of ticks, reviews, tidying, disabling and restarts.
- Beside a review on a neighbor's page or under Your reviews, the business's name, and the stars that you gave it.
- The order of requests and of a request's businesses, that all your closed requests are listed, both counts, what an author is told of a hidden recommendation, and what closing, deleting and withdrawing do. src/request_histories.tests compares those with a plain model too.
- That a job saves an expired request as closed, so that setting the clock back after that doesn't reopen it.
- Which review counts, or supports a recommendation, if someone reviewed a business and its duplicate at the same instant.
- That no reply tells you who trusts you, shows a neighbor someone's email address or correction, shows anyone else your review of a removed business or your hidden recommendation, or tells a visitor with no code that a name is taken. src/access.tests tries every query and mutation, with the secret and without it. It doesn't compare how long they take.
- That a new or corrected listing has the details that were typed, and a name that isn't already listed.
- All that the page shows and sends. That includes drawing a chain in order, searching, the map, deciding which phones are call links, pointing out listed and removed lookalikes, warning of the older reviews that a deletion takes, naming the right listing for a review or a recommendation, and which businesses you're offered to recommend.
- Accounts and roles, screens that are out of date, people acting at once, lost replies, crashes and restarts.

The lists of businesses, neighbors and requests are sent whole, which suits a neighborhood and not a city. With 500 businesses and 5,000 reviews that all count, each through 149 friends, the directory is 750 KB before compression and takes about 130 ms. Chromium draws it in about 4 seconds, and opens Add a business or Recommend a business in about one. A request's page has whole chains, so there it's 17 MB with 120 recommended businesses, and takes about 40 seconds to draw. With 900 open requests and 9,000 recommendations, Requests is 840 KB and takes about 45 ms, and the navigation's count takes 3 ms. Those two depend on the time, so they're worked out every 2 seconds for each tab that shows them. With 300 neighbors who tick 20 each, Neighbors takes about 8 ms. If they all tick each other it takes 40 ms, and at worst, when 150 chains each go through 150 friends, that screen and a neighbor's page are 2 MB and take up to 70 ms. A new name is compared with every account's, which takes about 100 ms for 5,000 of the longest. The moderators' queue compares each new listing with all the others, and opens in just over a second with 1,000 waiting. It's slower if they look like many removed ones.

## Stet's parts
The page uses the starter's look, data_table, combobox, dialog, menus, toasts, tooltips, avatar and icons. These were left out:
- data_table for the directory, the requests, the neighbors and those whom one trusts, since those are cards and plain lists whose order the app decides.
- tree_view for the circles, since one person can be reached through several friends.
- zoomable for the map, which is only an overview. The list beside it has every chain in words.
- tabs for a business's circles, which are meant to be read together, nearest first.

## Putting it online
Stet's pages are experimental, and `stet doc KNOWN.pages` lists their known bugs.

For a hosting service, run `stet release --verify --target x86_64-linux-gnu` and then `stet deploy docker`, which adds a Dockerfile and out/backup. Ship everything in out/, and give it these settings. `stet doc DEPLOY BACKUPS` has the rest.
- HOST=0.0.0.0 serves other machines, and PORT is 8080 by default. HOSTS lists the names that people call it by, separated by commas, such as notes.example.com or a router's nas.lan or nas.fritz.box. The server refuses any other, apart from an address or a local name such as localhost.
- STET_BEHIND_PROXY=https says that a proxy in front of it handles TLS. With no proxy, as on a local network, set it to `none`. Passwords and cookies then travel unencrypted.
- DATA is the folder that it saves in, which has to be on a disk that lasts. After the first start, set DATA_THERE=1, so that it won't start empty if that disk is missing. Back it up with `out/backup --from FOLDER --to NEW_FOLDER`, and never with cp.
- ADMIN_EMAIL and ADMIN_PASSWORD add an admin. Use an address that's yours, since its mail can reset the password. If no admin can sign in, a new address adds another.
- SMTP is the mail relay's HOST:PORT, and SMTP_LOGIN is user:password@HOST if it needs a login. MAIL_FROM is the sender's address, and SITE_URL is where a mail's links lead.
