# Notes

## Open questions about the spec
- **Is "its only child" counted in the source or in the view?** In the view. A hidden sibling
  doesn't break a chain, and a dissolved wrapper counts as its children.
- **What if a node is to be merged, but has no child or several?** It's shown on its own. So an edit
  that leaves it with exactly one child is refused, since the view would collapse further than the
  edit asked.
- **Is a merged node a "shown ancestor"?** Yes, since its value is in the view. Deleting a chain
  deletes all of its nodes, and loses the hidden nodes under any of them.
- **What if the root is hidden or dissolved?** A view has to be a tree, so the root is always shown
  on its own, and is never classified.
- **If the policy's place gives the wrong view, should another be tried?** It isn't, so the edit is
  refused. Say that a group is dissolved only while it has one child. The default policy then refuses
  an insert beside that child, though `:outermost` accepts it. Trying other places would accept more
  edits, but the node wouldn't always go where the policy says.
- **Should a wrapper go when its last child does?** It stays, since the user didn't delete it. So
  empty wrappers pile up, and later inserts beside them get slow (README.md, under Size). If a wrapper
  is only dissolved while it has a child, deleting that child is refused.

## Rules that must always hold
1. After my edit, the source looks exactly like the view that I made, or else I'm refused and
   nothing has changed.
2. Nothing that's hidden from me is lost or changed, unless I delete something that holds it.
3. I'm told of each hidden node that's lost, and of none that's still there.
4. If I edit nothing, the source stays identical.
5. Making the source edits that I'm given, in order, gives the source that I'm given.
6. Where a position could mean several places, I get the one that my policy names.
7. I'm never refused an edit without a reason that the README states.

## Other rules
- A move to where the node already is makes no source edit, whatever the policy.
- An update makes a source edit for each value of its label, even one that's equal to the old value,
  since `==` can't tell all values apart (0.0 and -0.0, or a Map in another order).
- The new view is as edited if it's `==` to the edited one, or if it shows the very same nodes in
  the same way. A view that holds a NaN isn't equal to any, so it has to do the second. If all that's
  wrong is that one such node took another's place, the refusal names the first node with a NaN.
- If a list has several faults, a bad path is reported before a bad label.
