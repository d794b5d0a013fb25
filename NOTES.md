# Notes

## Open questions about the spec
There are none.

## Rules that must always hold
1. After my edit, the source looks exactly like the view that I made, or else I'm refused and
   nothing has changed.
2. Nothing that's hidden from me is lost or changed, unless I delete something that holds it.
3. I'm told of each hidden node that's lost, and of none that's still there.
4. If I edit nothing, the source stays identical.
5. Making the source edits that I'm given, in order, gives the source that I'm given.
6. Where a position could mean several places, I get the one that my policy names, whatever came
   earlier in my list.
7. I'm never refused an edit without a reason that the README states.
8. Every call ends.
9. A paste doesn't freeze the editor because of wrappers or hidden nodes that I can't see, except
   that it may cost what its source edits do when they shift those. A paste is rows at consecutive
   positions under one parent, each followed by any inserts under that row, at any depth.
10. Splitting and joining alone never change the source.
11. A completed list is accepted, and I'm refused only if no splits and joins at its end would get
    my list accepted.
12. Completing changes only where chains are cut: it never adds, drops, renames or reorders anything
    that I see.
13. Unless I ask to drop emptied wrappers, every list keeps the answer and the speed that it had
    before there was that choice.
14. A wrapper that I took no row out of stays, unless something around it goes.
15. Reaching a row isn't slow just because an earlier edit in my list moved its folder, or took out
    a row above it.
16. Looking up many rows at once gives just what looking up each one gives.
17. A wrapper that holds a hidden node stays, with the wrappers around it, even if I take its last
    row out and have asked to drop emptied wrappers.

## Other rules
- "Its only child" is counted in the view. A hidden sibling doesn't break a chain, and a dissolved
  wrapper counts as its children.
- A merged node with no child, or several, is shown on its own.
- A merged node counts as a shown ancestor, so deleting a chain loses the hidden nodes under any of
  its nodes.
- The root is always shown on its own, and is never classified.
- No other place is tried when the policy's gives the wrong view, since a caller has to be able to
  tell where a node will go. If a group is dissolved only while it has one child, the default policy
  refuses an insert beside that child, though `:outermost` accepts it.
- If a wrapper is only dissolved while it has a child, and would then be shown, deleting that child
  is refused, unless the policy drops the wrapper.
- A new row can still land in a wrapper that stayed for its hidden node.
- Dropping a wrapper may cost what any deletion in the source does, even where all that it shifts is
  hidden nodes and empty wrappers.
- Whether a node is a wrapper that can be dropped goes by the roles in the source that's passed in,
  however the earlier edits of the list have changed what's under it.
- A move to where the node already is makes no source edit, whatever the policy.
- An update makes a source edit for each value of its label, even one that's equal to the old value,
  since `==` can't tell all values apart (0.0 and -0.0, or a Map in another order).
- The new view is as edited if it's `==` to the edited one, or if it shows the very same nodes in
  the same way. A view that holds a NaN isn't equal to any, so it has to do the second. If all that's
  wrong is that one such node took another's place, the refusal names the first node with a NaN.
- If a list has several faults, a bad edit is reported before a bad label.
- A split or a join goes by the view as the earlier edits left it, and doesn't ask for any role. So
  a `:shown` node can be joined with its only child, as long as a later edit puts that right.
- The root can't be joined even if it has one child, and that reason comes before any other.
- Completing only adds to the end of a list, so it never mends a bad edit or a bad label, even one
  that an earlier split or join would have. It may undo a split or a join that's in the list.
