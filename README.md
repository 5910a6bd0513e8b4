# One Extra Day, Please

A daycare chain's desk for extra-day requests, written in Stet. It finds room in other families' absences, and shows when one more child would need another teacher.

- **Parents** have a calendar for each child. They ask for an extra day, give up one that they won't use, or move a request to a sister center that has space, or back home. With **Several days** they give up a whole vacation, or take it back.
- **Directors** answer requests oldest first, each with a drawing of its room. They also have a board of the week, and keep the center's rooms, children, teachers and holidays. They can give a child a first day, a last day, and planned changes of room and regular days.
- **Admins** add centers, and invite and appoint directors. Any admin can demote or disable another.

## Two limits on substitutes
- A day's teachers are saved as one number, so a day with one teacher out and one substitute added reads "As usual". If that substitute is then hired, the day rises with the usual number, and is one too high until the director lowers it.
- Days on which an earlier release counted a hired substitute twice aren't corrected, since they look just like days with a real one. A director who raised a room's usual teachers in that release should look over its coming days.

## Starting it
    ADMIN_EMAIL=you@example.com ADMIN_PASSWORD=choose-a-password stet run --watch

That needs Node 22.15 or later. Open http://127.0.0.1:8081, sign in, and press **Load a sample chain**. It makes you the director of three centers and the parent of one child. With no mail settings, mail is printed in the terminal, including the code that a parent needs to join.

`stet prove --thorough` and `stet test --thorough --scripts` run all the checks, and the tests of layout need Chromium. Run `stet accept` after changing a saved type.

## What's proved, and what's only tested
NOTES.md has the rules. The proofs trust Stet's store and sign-in, and say nothing of a call that panics, which saves nothing.

These are checked before any change is saved. It's also proved that no mutation breaks them, apart from loading the fixed sample, which calls `skip_proof` and is only checked.
- A grant leaves its room within its size and its limit per teacher.
- A day is only taken back if the room is then within those limits.
- No later change to a room, its teachers or its children leaves a coming granted day over the limits. Those mutations test their own result on every call, and refuse if it's over.
- A rise in a room's usual teachers takes no coming day above both what it had and the new usual number.
- No change leaves a child both expected in their own room and waiting for or granted that day, there or at a sister center.
- An edit of a child's enrollment only ends a request if they're then expected at their own center that day, and it's open, or if the day is outside their first and last days.
- No change leaves a child with a coming request that's waiting or granted outside their first and last days, at any center.
- A request isn't granted or declined while an older one waits for the same room and day. One that's new, asked again or moved to another center goes to the back of the line. A grant that follows its child to another room doesn't wait in that room's line.
- A coming request that's waiting or granted is only deleted with its child, so no room is removed from under one.
- A day isn't closed while it has a waiting or granted request, and a closed day gets none.
- Only an admin changes a center. Only they or its director change its rooms, teachers, holidays and enrollment, or grant, decline and cancel. Only they or a child's parents ask, withdraw, give up or take back that child's days.

Those are rules about changes, so they don't vouch for rows that were already saved. A day that's over isn't protected from later changes. It's proved that a new time zone is refused if it would reopen a request, but which requests count for that, and a center's date itself, are only tested.

These are proved too:
- A room's count is exactly its regulars on that date who haven't given it up, and the children granted it, visitors included. A regular is between their first and last days, and has that room and weekday by their latest change up to that date, or else by their present enrollment. Nobody is a regular in two rooms on one day. Its teachers are that weekday's usual number, with the day's adjustment.
- A planned date's arrival changes no child's room or regular days on any coming date. Nothing is saved then, so it changes no request either. That the screens then show it as the present enrollment is only tested.
- Given a room's numbers, "fits now", "fits with one more teacher" and "can't fit" are each said exactly when they're true. A grant isn't refused for lack of space if the child fits, and no teacher is added needlessly, or beyond the number that the director confirmed.
- Editing a child's enrollment ends no request, and forgets no day that was given up, unless the call lists that date as confirmed. That the page only lists dates which the director said yes to, and asks about no others, is only tested.
- A range changes nothing but that child's given-up days, from its first date through its last, and the dates that the server returns as changed are exactly those that changed. That the page lists just those, and that no mail goes, is only tested.
- A range is accepted exactly when it's from the child's parents, their director or an admin, and runs forward from today or later to at most 26 weeks ahead. Which message a refusal has is only tested.
- Giving up a range gives up each of the child's regular days in it on which their center is open. Taking one back returns each such day that was given up, unless its room has no free place or the family has a request open for it, and the reply names those.
- A real child is never offered one of the sample's centers, nor a sample child a real one.
- A child's calendar is refused to all but their parents, their own director and admins. A center's desk, history, week, rolls, rooms, children and warnings are refused to all but its director and admins. A parent is an account with one of the child's two addresses, whatever its role.
- Saved names, birth dates and notes can only be read through two functions. They give them to a child's parents, their own director and admins. A sister center's director gets the name and birth date only while the child has a request on their desk or in their records, and only that request's notes. That trusts each caller to pass the real user.

These are checked before any change is saved, and aren't proved:
- Only an admin changes the name or address that's saved for someone else.
- A room's center, a child's room, an absence's child, and a request's room and child all exist.
- A planned change names a room at the child's own center.

The rest is only tested:
- That the server accepts what it should, and that the desk, the calendar and the rolls show the right children, fits and sister centers. Generated steps are compared with a plain model of two centers, with visitors, starters, leavers, planned changes, changes of room, regular days and usual teachers, closures and ranges.
- That a request at home goes to that date's room and follows the child, which dates a save refuses, and the day over the limits that the director is told of afterward.
- That only an admin gives roles, invites people and disables them, and that a center only gets a director by an appointment. Generated steps try each way of demoting and restoring someone, with what earlier releases saved.
- That the rules above leave no gap between them. Generated edits that no mutation makes are put through them.
- That a reply which someone may have doesn't give away another family, or show a sister center a visitor's calendar, dates, other notes or parents. Scenes are played twice with a different secret: who is enrolled, away, asking, granted or declined, and each note and reply. A parent can tell that a day has gained or lost space, but not through whom. A sister center that offers a visitor the way home sees their room for that date.
- Dates, mail, races, lost replies, restarts, and all that the screens show.

## The code
Start with src/records.stet and src/state.stet, which have the data and the list of rules, and share/occupancy.stet, which has the arithmetic. src/access.stet says who may see what. src/rights.stet and src/headcount.stet restate that and the counting for the proofs, and never run, and nor do src/rescheduling_proofs.stet and src/range_rules.stet. The other files in src/ serve the screens in site/src/, and the .tests files beside them play those screens against the server.

The page uses Stet's look, data tables, dialogs, menus, tabs and toasts. The calendar and the boards of days aren't data tables, since there's nothing in them to sort or filter. The time zone is a plain select and not a combobox, since it starts at the device's own and seldom needs changing. The dots have a legend in place of tooltips, so that they can be read on a phone.

## Putting it online
Stet's pages are experimental.

For a hosting service, run `stet release --verify --target x86_64-linux-gnu` and then `stet deploy docker`, which adds a Dockerfile and out/backup. Ship everything in out/, and give it these settings. `stet doc DEPLOY BACKUPS` has the rest.
- HOST=0.0.0.0 serves other machines, and PORT is 8080 by default. HOSTS lists the names that people call it by, separated by commas, such as notes.example.com or a router's nas.lan or nas.fritz.box. The server refuses any other, apart from an address or a local name such as localhost.
- STET_BEHIND_PROXY=https says that a proxy in front of it handles TLS. With no proxy, as on a local network, set it to `none`. Passwords and cookies then travel unencrypted.
- DATA is the folder that it saves in, which has to be on a disk that lasts. After the first start, set DATA_THERE=1, so that it won't start empty if that disk is missing. Back it up with `out/backup --from FOLDER --to NEW_FOLDER`, and never with cp.
- ADMIN_EMAIL and ADMIN_PASSWORD add an admin. Use an address that's yours, since its mail can reset the password. If no admin can sign in, a new address adds another.
- SMTP is the mail relay's HOST:PORT, and SMTP_LOGIN is user:password@HOST if it needs a login. MAIL_FROM is the sender's address, and SITE_URL is where a mail's links lead.
