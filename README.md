# Plumbers Your Friends Trust

A neighborhood's reviews of tradespeople. You tick the neighbors whose judgment you trust, and each business is rated for you by the nearest circle that has used it: you, then those neighbors, then the people they trust. Each rating shows its chains of names, such as *You → Ben or Carla → Femi*. A neighbor's page lists whom else they trust, so you can look before you tick. If your circles have used nobody, you can ask the neighbors, who answer with a business that they gave 4 or 5 stars. Moderators correct, close and merge listings.

    ADMIN_EMAIL=you@example.com ADMIN_PASSWORD=… stet run --watch

Then open http://127.0.0.1:8081. The settings add an admin, who makes moderators under Accounts, and can demote or disable any other admin. Neighbors join with a mailed code, which `stet run` prints. A built server prints it if you set SMTP=log. `stet run --watch` and the tests need Node 22.15 or later, and the test of how a chain is drawn needs Chromium.

NOTES.md has the rules and the open questions. In the code, start with src/ratings.stet, then src/state.stet for the data and its rules, and src/access.stet for who may see what. Asking is in src/requests.stet, answering in src/recommendations.stet, and what a reader is shown of the answers in src/shortlists.stet. The page is in site/src/.

## What it doesn't prevent
- Nobody can take another account's name, but a name that's given up is free again. And letters that only look alike count as different, so "Ben" with a Cyrillic "е" is accepted beside "Ben".
- "Ben or Carla" is allowed as a name, though in the middle of a chain it reads as two friends.
- A directory card shows three chains, and doesn't warn of a reviewer whom it leaves out. If a fourth is disabled, that's marked on the business's page.
- The moderators' queue compares a new listing with a removed business's own name and phone, and not with those of the duplicates that were merged into it.
- Anyone may join, and each account can have 50 listings waiting, so many accounts can still flood the directory, or Requests with three each. To make it invitation only, set `anyone_may_join` to false in share/joining.stet and build it again. Moderators then invite everyone under Accounts.
- While a request's asker is disabled, nobody can delete it or withdraw a recommendation from it, not even a moderator. It's hidden from everyone, and comes back when they're enabled.
- No account is shown who trusts it, so you're left out of the list and the number of those whom a neighbor trusts. But every other neighbor sees you there. So a friend can tell you who trusts you, and a second account can read it without ticking anyone.

## What's proved
`stet prove --thorough` proves these. It takes Stet's store on trust, and that sign-in finds the right person. The proofs stop at what a query or a mutation returns, so they don't cover the page, or a call that panics. src/terms.stet defines the words that the claims use.

Of every change that the server can make, and checked again as each one is saved:
- Only you can change whom you trust, so trusting someone never makes them trust you.
- Only you can write, change or delete your review, and tidying a listing changes no review.
- Once you've joined, only you can change your name and street, and nobody can remove your profile. Only a moderator can change anything else in someone else's profile, or mark one as disabled or enabled.
- No account is given a name that another has, even a disabled or invited one, or "You", a name with "→" or an invisible one. The one exception is an admin as the settings add them. Which spellings count as the same name, or as invisible, is only tested, and so is that a free name is accepted.
- Only a moderator can change a listing or clear a correction, and nobody can delete a listing.
- A neighbor's new listing waits for a moderator, and they can't add one while 50 of theirs are waiting.
- A listing is only merged into one that exists and isn't itself merged.
- Only you can ask or recommend in your name, and you can't ask while three of your requests are open.
- A request is never edited, and one that's saved as closed stays closed. Only you can close yours early, and only you or a moderator can delete it.
- Only you can withdraw your recommendation, unless its request is deleted.
- A change to a request or a recommendation changes no review, listing, tick or profile, and so no rating.

Of what a reader is sent, starting from the saved ticks and reviews:
- In the directory and on a business's page, the reviewers in your nearest circle all count, once each, and no others do. There's no rating just when nobody in your circles has reviewed the business. So neither a farther circle nor disabling an account can move a rating.
- Each of them counts with their newest review, of the business or of a listing that was merged into it. The rating is their average, to the nearest tenth. If you've reviewed the business, it's your own stars.
- Every chain is the shortest one, has the saved names, marks just those who are disabled, and has exactly the friends who link you to that person. That covers ratings, reviews, the list of neighbors, and a neighbor's page with the people on it.
- A neighbor's page opens just if you may see them. It lists each person whom they've ticked, once, and nobody else, except that it leaves out you, and anyone outside your circles who is disabled or only invited. So who is listed doesn't depend on who trusts you.
- The number in a neighbor's row is the number of people whom their page lists for you.
- The directory has each business that isn't merged or removed, once, in order of circle and then of rating. Each has a page, with the newest review by every author whom you may see, nearest first.
- Under Your reviews, you're sent each removed business that you've reviewed and no other, with only what you wrote of it. The directory, a business's page and a neighbor's page only have reviews of listed businesses.
- Each recommendation on a request's page was made there by its author, of a listing that leads to that business. It shows their newest review, which has 4 or 5 stars, and the business is listed and not closed. Every such recommendation is there if you may see its author, and not otherwise.
- That page has each business once, with the same proved rating and chains as the directory, and its nearest recommenders first.
- The open requests that you're sent are just those that are under 30 days old, not closed, and not a disabled neighbor's, each with its asker's real chain. Any request that isn't a disabled neighbor's can be read by its link.
- The ticks that are read for you leave out who trusts you, and no query has another way to open someone's ticks. That no reply gives it away by some other means is only tested.

Of what a neighbor or a moderator asks for:
- A tick or an untick changes just that one tick. It's only refused if you tick yourself or someone you can't see.
- From a screen that's up to date, you can change your street and keep your saved name, whoever else has it.
- Writing or changing a review makes what you typed your newest review of that business, and changes no other, even of a merged listing. Deleting leaves you with none of that business, and only removes the reviews that the request names. Nothing else changes. For a listed business, a first review is accepted, and so is an update from a screen that's up to date. For a removed one, both are refused. A deletion from a screen that's up to date is accepted for either kind.
- Disabling or enabling an account changes only that mark in its profile. The same reviewers count for every reader, with the same reviews, so nobody's rating changes.
- Correcting a listing, passing it or setting its status marks it as checked, and changes nothing else.
- After a merge, the listing that's kept has the reviewers of both. Merging and separating change no listing's details or status. That a valid merge is accepted is only tested.
- A request is saved as you typed it. It's refused just if it looks blank or you have three open.
- A recommendation is accepted just if the request is someone else's, open and readable, and your review and the business qualify. It's saved with the listing that you named.

## What's only checked at run time
- The limits on names, stars and texts, as each request is read.
- That someone whose invitation is sent again or withdrawn doesn't have a joined neighbor's profile. The call would panic and save nothing, and the proof about names rests on that.
- That an admin whom the settings add has an admin's role, by which the rule on names knows them.
- That an account has a profile, when it's disabled or enabled or its password is set by a link.

## What's only tested
`stet test --thorough --scripts` covers the rest.
- That a profile agrees with its account, about who has joined and who is disabled. The proofs go by the profiles, and leave out a reviewer who has none.
- Who is in the list of neighbors, that a neighbor's page has all their reviews, the order of those whom they trust, the counts of reviews, a business's other names, whether it shows as closed, and the rest of each list's order. src/histories.tests compares those and the ratings with a plain model, on drawn histories of ticks, reviews, tidying, disabling and restarts.
- The order of requests and of a request's businesses, that all your closed requests are listed, both counts, what an author is told of a hidden recommendation, and what closing, deleting and withdrawing do. src/request_histories.tests compares those with a plain model too.
- That a job saves an expired request as closed, so that setting the clock back after that doesn't reopen it.
- Which review counts, or supports a recommendation, if someone reviewed a business and its duplicate at the same instant.
- That no reply tells you who trusts you, shows a neighbor someone's email address or correction, shows anyone else your review of a removed business or your hidden recommendation, or tells a visitor with no code that a name is taken. src/access.tests tries every query and mutation, with the secret and without it. It doesn't compare how long they take.
- That a new or corrected listing has the details that were typed, and a name that isn't already listed.
- All that the page shows and sends. That includes drawing a chain in order, deciding which phones are call links, pointing out listed and removed lookalikes, warning of the older reviews that a deletion takes, naming the right listing for a review or a recommendation, and which businesses you're offered to recommend.
- Accounts and roles, screens that are out of date, people acting at once, lost replies, crashes and restarts.

The lists of businesses, neighbors and requests are sent whole, which suits a neighborhood and not a city. With 500 businesses and 5,000 reviews that all count, the directory is 750 KB before compression and takes about 25 ms. With 900 open requests and 9,000 recommendations, Requests is 840 KB and takes about 45 ms, and the navigation's count takes 3 ms. Those two depend on the time, so they're worked out every 2 seconds for each tab that shows them. With 300 neighbors who tick 20 each, Neighbors takes about 8 ms. If they all tick each other it takes 40 ms, and at worst, when 150 chains each go through 150 friends, that screen and a neighbor's page are 2 MB and take up to 70 ms. A new name is compared with every account's, which takes about 100 ms for 5,000 of the longest. The moderators' queue compares each new listing with all the others, so it's slow while hundreds are waiting.

## Stet's parts
The page uses the starter's look, data_table, combobox, dialog, menus, toasts, tooltips, avatar and icons. These were left out:
- data_table for the directory, the requests, the neighbors and those whom one trusts, since those are cards and plain lists whose order the app decides.
- tree_view for the circles, since one person can be reached through several friends.
- zoomable for the map, which is only an overview. The list beside it has every chain in words.
- tabs for a business's circles, which are meant to be read together, nearest first.

## Putting it online
Stet's pages are experimental, and `stet doc KNOWN.pages` lists their known bugs.

For a hosting service, run `stet release --verify --target x86_64-linux-gnu` and then `stet deploy docker`, which adds a Dockerfile and out/backup. Ship everything in out/, and give it these settings. `stet doc DEPLOY BACKUPS` has the rest.
- HOST=0.0.0.0 serves other machines, and PORT is 8080 by default. HOSTS lists the names that people call it by, separated by commas, such as notes.example.com or a router's nas.lan or nas.fritz.box. The server refuses any other, apart from an address or a local name such as localhost.
- STET_BEHIND_PROXY=https says that a proxy in front of it handles TLS. With no proxy, as on a local network, set it to `none`. Passwords and cookies then travel unencrypted.
- DATA is the folder that it saves in, which has to be on a disk that lasts. After the first start, set DATA_THERE=1, so that it won't start empty if that disk is missing. Back it up with `out/backup --from FOLDER --to NEW_FOLDER`, and never with cp.
- ADMIN_EMAIL and ADMIN_PASSWORD add an admin. Use an address that's yours, since its mail can reset the password. If no admin can sign in, a new address adds another.
- SMTP is the mail relay's HOST:PORT, and SMTP_LOGIN is user:password@HOST if it needs a login. MAIL_FROM is the sender's address, and SITE_URL is where a mail's links lead.
