# One Extra Day, Please

A daycare chain's desk for extra-day requests, written in Stet. It finds room in other families' absences, and shows when one more child would need another teacher.

- **Parents** have a calendar for each child. They ask for an extra day, give up one that they won't use, or move a request to a sister center that has space.
- **Directors** answer requests oldest first, each with a drawing of its room. They also have a board of the week, and keep the center's rooms, children, teachers and holidays.
- **Admins** add centers, and invite and appoint directors. Any admin can demote or disable another.

## Starting it
    ADMIN_EMAIL=you@example.com ADMIN_PASSWORD=choose-a-password stet run --watch

That needs Node 22.15 or later. Open http://127.0.0.1:8081, sign in, and press **Load a sample chain**. It makes you the director of three centers and the parent of one child. With no mail settings, mail is printed in the terminal, including the code that a parent needs to join.

`stet prove --thorough` and `stet test --thorough --scripts` run all the checks. Run `stet accept` after changing a saved type.

## What's proved, and what's only tested
NOTES.md has the rules. These four are checked before any change is saved. It's also proved that no mutation tries to break them, apart from loading the sample, which is only checked.
- A grant leaves its room within its size and its limit per teacher. When a child changes rooms, that holds because each of their grants is checked again.
- A day is only taken back if the room is then within those limits.
- A request isn't granted or declined while an older one waits for the same room and day.
- Only an admin changes a center. Only they or its director change its rooms, teachers, holidays and enrollment, or grant and decline. A parent changes only their own children's days.

These are proved too:
- Given a room's numbers, "fits now", "fits with one more teacher" and "can't fit" are each said exactly when they're true.
- Children's names, birth dates and notes can only be read through one function, and it gives a parent only their own children's.

The rest is only tested:
- Counting a room's children and teachers, which the proofs above rely on, and that the server accepts what it should. Generated steps are compared with a plain model.
- That no later change leaves a granted day over the limits. This is also checked before any change is saved.
- Matching a parent to a child by address, and that no other reply tells a parent about another family. A parent can tell that a day has gained or lost space, but not through whom.
- Sister centers, dates, mail, races, lost replies, restarts, and all that the screens show.

## The code
Start with src/records.stet and src/state.stet, which have the data and the list of rules, and share/occupancy.stet, which has the arithmetic. src/access.stet says who may see what. The other files in src/ serve the screens in site/src/, and the .tests files beside them play those screens against the server.

The page uses Stet's look, data tables, dialogs, menus, tabs and toasts. The calendar and the boards of days aren't data tables, since there's nothing in them to sort or filter. The time zone is a plain select and not a combobox, since it starts at the device's own and seldom needs changing. The dots have a legend in place of tooltips, so that they can be read on a phone.

## Putting it online
Stet's pages are experimental.

For a hosting service, run `stet release --verify --target x86_64-linux-gnu` and then `stet deploy docker`, which adds a Dockerfile and out/backup. Ship everything in out/, and give it these settings. `stet doc DEPLOY BACKUPS` has the rest.
- HOST=0.0.0.0 serves other machines, and PORT is 8080 by default. HOSTS lists the names that people call it by, separated by commas, such as notes.example.com or a router's nas.lan or nas.fritz.box. The server refuses any other, apart from an address or a local name such as localhost.
- STET_BEHIND_PROXY=https says that a proxy in front of it handles TLS. With no proxy, as on a local network, set it to `none`. Passwords and cookies then travel unencrypted.
- DATA is the folder that it saves in, which has to be on a disk that lasts. After the first start, set DATA_THERE=1, so that it won't start empty if that disk is missing. Back it up with `out/backup --from FOLDER --to NEW_FOLDER`, and never with cp.
- ADMIN_EMAIL and ADMIN_PASSWORD add an admin. Use an address that's yours, since its mail can reset the password. If no admin can sign in, a new address adds another.
- SMTP is the mail relay's HOST:PORT, and SMTP_LOGIN is user:password@HOST if it needs a login. MAIL_FROM is the sender's address, and SITE_URL is where a mail's links lead.
