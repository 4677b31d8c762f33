# Plumbers Your Friends Trust

A neighborhood's reviews of tradespeople. You tick the neighbors whose judgment you trust, and each business is rated for you by the nearest circle that has used it: you, then those neighbors, then the people they trust. Each rating shows its chains of names, such as *You → Ben or Carla → Femi*. Moderators correct, close and merge listings.

    ADMIN_EMAIL=you@example.com ADMIN_PASSWORD=… stet run --watch

Then open http://127.0.0.1:8081. The settings add an admin, who makes moderators under Accounts, and can demote or disable any other admin. Neighbors join with a mailed code, which `stet run` prints. A built server prints it if you set SMTP=log. `stet run --watch` and the tests need Node 22.15 or later.

NOTES.md has the rules and the open questions. In the code, start with src/ratings.stet, then src/state.stet for the data and its rules, and src/access.stet for who may see what. The page is in site/src/.

## What's proved
`stet prove --thorough` proves these, taking Stet's store on trust.

Of every change that the server can make:
- Only you can change whom you trust, so trusting someone never makes them trust you.
- Only you can write, change or delete your review.
- Only a moderator can change a listing or clear a correction, and nobody can delete a listing.
- A listing is only merged into one that exists and isn't itself merged.

Of the functions that work out a rating:
- Everyone is put at their shortest distance from you, going by the ticks that were read. The friends who are found to link you to someone are exactly those who do.
- Of the reviews that were found, those from the nearest circle all count, once each, and no others do. There's no rating just when none is from your circles.
- The rating is their average, to the nearest tenth. If you've reviewed the business, it's your own stars.
- Adding or changing a review from a farther circle leaves the rating as it was.

## What's only tested
`stet test --thorough --scripts` covers the rest.
- That a tick or a review is saved and read back as it was made.
- Finding a business's reviews, including after a merge or when an account is disabled.
- Putting names to a chain, the order of each list, and all that the page shows.
- That no reply tells you who trusts you, or shows a neighbor someone's email address or correction. Those tests leave out the replies to updating a review, setting a password and withdrawing an invitation.
- Accounts, screens that are out of date, people acting at once, lost replies, crashes and restarts.

The lists of businesses and neighbors are sent whole, which suits a neighborhood and not a city.

## Stet's parts
The page uses the starter's look, data_table, combobox, dialog, menus, toasts, tooltips, avatar and icons. These were left out:
- data_table for the directory and the neighbors, since those are cards and a checklist whose order the app decides.
- tree_view for the circles, since one person can be reached through several friends.
- zoomable for the map, which is only an overview. The list beside it has every chain in words.
- tabs for a business's circles, which are meant to be read together, nearest first.

## Putting it online
Stet's pages are experimental, and `stet doc KNOWN.pages` lists their known bugs.

For a hosting service, run `stet release --verify --target x86_64-linux-gnu` and then `stet deploy docker`, which adds a Dockerfile and out/backup. Ship everything in out/, and give it these settings. `stet doc DEPLOY BACKUPS` has the rest.
- HOST=0.0.0.0 serves other machines, and PORT is 8080 by default. HOSTS lists the names that people call it by, separated by commas, such as notes.example.com or a router's nas.lan or nas.fritz.box. The server refuses any other, apart from an address or a local name such as localhost.
- STET_BEHIND_PROXY=https says that a proxy in front of it handles TLS. With no proxy, as on a local network, set it to `none`. Passwords and cookies then travel unencrypted.
- DATA is the folder that it saves in, which has to be on a disk that lasts. After the first start, set DATA_THERE=1, so that it won't start empty if that disk is missing. Back it up with `out/backup --from FOLDER --to NEW_FOLDER`, and never with cp.
- ADMIN_EMAIL and ADMIN_PASSWORD add an admin. Use an address that's yours, since its mail can reset the password. If no admin can sign in, a new address adds another.
- SMTP is the mail relay's HOST:PORT, and SMTP_LOGIN is user:password@HOST if it needs a login. MAIL_FROM is the sender's address, and SITE_URL is where a mail's links lead.
