# Notes

## Open questions about the spec
There are none.

## Rules that must always hold
1. After my edit, the source looks exactly like the view that I made, or else I'm refused and
   nothing has changed.
2. Nothing that's hidden from me is lost or changed, unless I delete something that holds it. I'm
   told of each hidden node that's lost, and of none that's still there.
3. If I edit nothing, or only split and join, the source stays identical.
4. Making the source edits that I'm given, in order, gives the source that I'm given.
5. Where a position could mean several places, I get the one that my policy names, whatever came
   earlier in my list.
6. A wrapper stays, unless something around it goes, or I've asked to drop emptied wrappers and
   take its last row out. Even then, one that holds a hidden node stays, with the wrappers around it.
7. I'm never refused an edit without a reason that the README states.
8. A completed list is accepted, and I'm refused only if no splits and joins at its end would get
   my list accepted. Completing changes only where chains are cut: it never adds, drops, renames or
   reorders anything that I see.
9. Looking up many rows at once gives just what looking up each one gives.
10. Every call ends.
11. A paste doesn't freeze the editor because of wrappers or hidden nodes that I can't see, except
    that it may cost what its source edits do when they shift those.
12. Reaching a row isn't slow just because an earlier edit in my list moved its folder, or took out
    a row above it.

## Other rules
- `role_of` is never asked about the root, or about a node under a hidden one.
- No other place is tried when the policy's gives the wrong view, since a caller has to be able to
  tell where a node will go. If a group is dissolved only while it has one child, the default policy
  refuses an insert beside that child, though `:outermost` accepts it.
- Whether a node is a wrapper that can be dropped goes by the roles in the source that's passed in,
  however the earlier edits of the list have changed what's under it. So if a wrapper would be shown
  once it's empty, emptying it is refused, unless the policy drops it.
- A new row can still land in a wrapper that stayed for its hidden node.
- An update makes a source edit for each value of its label, even one that's equal to the old value,
  since `==` can't tell all values apart (0.0 and -0.0, or a Map in another order).
- An equal value can take another's place in the new view, but one that holds a NaN can't. If that's
  all that's wrong, the refusal names the first node with a NaN.
- If a list has several faults, a bad edit is reported before a bad label. Joining the root is
  refused as `:root_chain` before any other reason, even if it has one child.
- A split or a join goes by the view as the earlier edits left it, and doesn't ask for any role. So
  a `:shown` node can be joined with its only child, as long as a later edit puts that right.
- Completing never mends a bad edit or a bad label, even one that an earlier split or join would
  have. It may undo a split or a join that's in the list.
