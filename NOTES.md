# Notes

## Open questions
- **How strict is "oldest first"?** The desk lists every request oldest first, but the order is only enforced among requests for the same room and day, since only those compete for a place. Otherwise one request that waits for a substitute would hold up the whole center.
- **When is a day "needed for another child"?** We take it to mean that the room has no free place left that day. A request that's only waiting doesn't stop a family from taking their day back.
- **What if the director's own records put a room over its limits,** as when a teacher is ill? If an extra day has been granted there, the change is refused until that grant is canceled. Otherwise it's saved, since it's a fact, and the day is flagged.

## Rules that always hold
1. A grant never takes a room over its size or its limit per teacher, even when two are made at once.
2. A day that was given up can't be taken back once it's needed for another child.
3. No later change to a room, its teachers or its children leaves a granted day over the limits.
4. Of the requests for one room and day, the oldest is granted or declined first.
5. Parents never see other families: no names, addresses, notes, absences or requests.
6. Each person can do only what this table says.

| Who | Sees | Does |
|-|-|-|
| A visitor | The sign-in form | Creates an account, with a code that's mailed to them |
| A parent | Their own children's days and requests, and whether a day has space | Asks for an extra day, withdraws that, gives up a day and takes it back |
| A director | Their centers' rooms, children and requests, and whether a sister center has space | Keeps those records, grants and declines, and does what a parent can for a child who's enrolled there |
| An admin | Everything | Adds centers, invites people, gives roles, appoints directors, and does what any director can |
