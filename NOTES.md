# Notes
These are the app's rules, beyond what SPEC.md and README.md say. "I" am any neighbor.

## Open questions
There are none.

## Rules that must always hold
1. Only I can change whom I trust, and trusting someone never makes them trust me.
2. No account is shown who trusts it.
3. A business is rated for me by the nearest circle that has reviewed it: me, then the neighbors I trust, then the people they trust. A farther circle then never affects the rating.
4. A reviewer counts once, at their shortest distance from me.
5. Every chain of names that I'm shown is real: each person in it trusts the next.
6. A directory card's rating comes from all the reviewers who count. Each friend whom it names really links me to that reviewer, and the names and the number add up to the chain on the business's page.
7. Everyone who's listed on a neighbor's page really is ticked by that neighbor, and is listed once. The number in that neighbor's row is the number of names that their page lists for me.
8. Only I can write, change or delete my review.
9. Only a moderator can change a listing once it's added, and tidying never destroys a listing or a review.
10. A neighbor can't add a listing while 50 of theirs are waiting for a moderator.
11. Until a removed business is put back or merged, only their authors see its reviews.
12. Once I've joined, only I can change my name and street.
13. No neighbor can take a name that another account has, even by adding invisible characters, or if two people ask at once.
14. Only a moderator can disable or enable an account, and that changes nobody's rating.
15. Only I can ask or recommend in my name, and I can't ask while three of my requests are open, even from two tabs at once.
16. Every recommendation that's shown rests on its author's own current review, of 4 or 5 stars, of a business that's listed and not closed.
17. Nothing done to a request or a recommendation changes a review or a rating, or reveals to anyone which neighbors trust them.

## Other rules

### Accounts
- A visitor sees only the welcome screen, and can join or sign in. Every neighbor sees my name, and my street if I give one.
- Only moderators see email addresses, and invite and disable neighbors. They see no more of anyone's trust than a neighbor does. Only an admin gives out roles.
- Someone who was invited isn't listed, and can't be trusted, until they accept. Until then, inviting them again can correct their name.
- A disabled neighbor's ticks and reviews stay. Readers whose circles include them see them marked "Account disabled" in every chain that names them, and on the map. Everyone else no longer sees them, their reviews or their recommendations, and they aren't in the number that a neighbor trusts.

### Names
- Two names count as the same, for people and for businesses, if they differ only in capitals, extra spaces, invisible characters, or ' for ’. U+2800, the empty Braille cell, counts as a space.
- A new or changed name is refused if it's invisible, or has one of Unicode's twelve direction controls, or U+2028 or U+2029, which separate lines. A person's is also refused if it's "You", has "→", or is another account's. A business's is also refused if it's already listed in its trade, even as a business's other name. The form gives the first of those reasons that applies.
- A saved name stays, even if it would be refused today, and the rest of its profile or listing can still be changed. Any change to the name is checked, even of its capitals, and a listing can't be moved to a trade that already has its name.
- Someone who's joining only learns that their name is taken once their code is right. The form suggests adding an initial, and they can try again with the same code.
- An admin whom the settings add is called "Admin", even if that's taken. Putting a listing back or separating it is never refused, so that can leave two listings with one name.

### Ratings and reviews
- A review gives 1 to 5 stars. When their average is rounded to one decimal place, a half rounds up.
- I can read the reviews that don't count for me, which are marked so. Someone with no chain is marked as outside my circles, whatever their name or street says.
- Businesses are in order of the circle that rates them, then the rating, then how many reviewers count, then the name. So one that I gave 1 star comes before one that a friend gave 5. Reviews are in order of circle, and then newest first.
- A chain's friends are in order of name. A directory card shortens a long one, as in "You → Ben, Carla, Dev, or 2 more → Grace". Every other screen has whole chains, including a request's page.
- I have one review of a business, which I update after another job. A change moves its date forward, and never back, even if the server's clock has been set back.
- My review of a removed business stays under Your reviews, after the others, newest first, marked "No longer listed". I can delete it there, but not change it, and it isn't in my count of reviews. Of the listing, I see only its name and trade.

### Whom a neighbor trusts
- Nobody is asked before being ticked. The screen where I tick says that they may still find out, and that every other neighbor can see my tick.
- A neighbor's page lists the people they trust in order of name, with how many there are, or says that there are none. Each name links to that person's page, and has my own chain to them. My own page has the list too, and Your reviews links to it.
- Everyone else's page says that I'm never listed or counted, in the same words whether or not they trust me.
- The list is beside the reviews on a wide screen. On a phone it comes after them, and a link at the top leads to it.
- Each row on the Neighbors screen has the number, unless it's zero, as in "2 reviews · trusts 3".
- A marker on the map has the first word of a name, cut short if it has over seven letters, and the initial of its second word. If two markers would cover each other's names, they're all drawn as dots.

### Listings
- Any neighbor can add a business, which has one trade. It shows at once, and is in the moderators' queue until one of them passes or changes it.
- Only moderators read a correction. I can have one waiting for each business.
- A phone is a call link only if it has 7 to 15 digits, and otherwise only ASCII spaces, hyphens, dots, parentheses and one leading "+", which only spaces may come before. Anything else that the form accepts is shown as plain text, as typed.
- A search for a business needs each of its words, in any order. The directory, choosing a business to review and choosing the listing to keep in a merge all take the same spellings.
- A closed business is only found by a search, and can still be reviewed. A removed one is hidden until a moderator puts it back or merges it into another, and may be added again meanwhile.
- Two listings look alike, in the queue and on Add a business, if their names count as the same, however short. They also do if one name is in the other and has four bytes or more, apart from capitals, accents, spaces, apostrophes, hyphens, dots and commas, and with "&" as "and". Invisible characters make no difference, even where they made a name long enough. Two phones look alike if, going by digits alone, the last seven of either appear in a row in the other. With nothing typed, nothing is suggested.
- Beside a waiting listing, the queue names a listed business that looks like it. It also links to each removed lookalike that isn't merged, and says that it was removed.
- After a merge, the listing that's kept has both sets of reviews. It's found by both names, unless the duplicate was removed. If someone reviewed both, only their newer review shows and counts, and deleting it deletes both, which they're told first.
- A merge can be undone. Each review and recommendation then goes back to the listing that was shown when it was begun. A listing that has duplicates can't itself be merged until they're separated.

### Requests and recommendations
- A request has a trade and what I need, in up to 300 characters that aren't all spaces or invisible. No mail is sent about it.
- It's open for 30 days of 24 hours, unless I close it sooner. It's never reopened, even if the server's clock is later set back. Deleting it deletes its recommendations. Closing and deleting both ask first.
- I can recommend one business on a request, of any trade. Another replaces the first, and I can withdraw it even once the request is closed. While it doesn't meet rule 16 it's hidden, and I'm told why.
- I'm offered the businesses that I can recommend, with the request's trade first. If I add or review one from a request, I'm brought back with that one on top, and nothing is recommended until I say so.
- Requests lists the open ones by the asker's circle and then newest first, and then my closed ones, by when they were asked, newest first. Each counts the recommendations that I can see.
- The navigation counts the open requests from others in my circles on which I have no recommendation, shown or hidden. It shows no zero.
- A request's businesses are in order of their nearest recommender's circle, then the most recommenders in that circle, then the name. Each one's recommendations are in the order of reviews.
- A disabled neighbor's requests are hidden, but their 30 days go on running.
