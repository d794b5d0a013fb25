# Reviews

## 2027-01-07, at 9db5f2b

### What I tried
All of it ran in a separate project that imports the package.
- 150,000 generated sources and lists of edits, through `translate` and `complete`, against a model
  written for this review. They had all six kinds of edit, all twelve policies, roles that depend on
  children, bad labels, and extreme paths and counts. Every source edit, loss and view agreed, as
  did each refusal's kind and its step or path, and nothing panicked.
- 10,000 levels of each role, and large records with a Map and a NaN as values. 100,000 levels of
  shown nodes work, and 300,000 panic. The importing project can be released.
- Long lists of edits, timed with one thing changed at a time, and the gaps that README.md and
  NOTES.md name.

I found no wrong answer and no lost node. There's one bug, in speed.

### Bug: dragging wrapped rows into a folder below them takes quadratic time
**Input.** `div` is dissolved, all else is shown, and the policy is the default. The root has n times
`div(x)`, and then `trash`. One list moves each row to the end of `trash`, from the last row to the
first:

    List.filled_by(n, i => ViewEdit<Text>.move([n - 1 - i], [n - 1 - i, i]))

**The right answer** is the translation that it gives, in about 0.2 s for 100,000 rows. The list
follows README.md's advice to append, and to take from the end, and does neither of the two things
that README.md calls slow. Each row has one sibling after it in the view and none in the source, and
each position in `trash` means just one place. Making the source edits that come back takes 0.035 s,
and so does `edited_view`.

**What it did.** `translate` took over a minute for 100,000 rows:

| Rows | As above | With `trash` before the rows | With no wrappers |
|-|-|-|-|
| 20,000 | 2.6 s | 0.03 s | 0.03 s |
| 40,000 | 11 s | 0.07 s | 0.07 s |
| 100,000 | 68 s | 0.16 s | 0.16 s |
| 150,000 | 200 s | 0.19 s | 0.14 s |

Dropping emptied wrappers avoids it, unless they hold a hidden node: 20,000 times `div(comment x)`
take 3.1 s with that choice on. It doesn't need a move, either. Deleting 20,000 wrapped rows from
the end takes 0.01 s, but 3.1 s if each deletion is followed by an update of a footer below them.

### Known gaps, for the owner to decide
README.md or NOTES.md names each of these, so I don't count them as bugs.
1. **A hidden node keeps an emptied wrapper, and the next row lands in it.** With
   `drops_emptied_wrappers`, deleting [1] from `root(a div(comment b) c)` and inserting x at [1]
   gives `root(a div(x comment) c)`. That's what the ticket complained of. If whitespace is hidden,
   as it may be in HTML, few wrappers would ever be dropped.
2. **A paste can still freeze the editor because of unseen nodes,** against NOTES.md's rule 9. With
   the default policy, pasting 100,000 rows into a root that holds only 100,000 comments takes 24 s.
   Pasting 20,000 rows beside 20,000 empty wrappers takes 12 s, if each row's child is inserted
   right after it.
3. **Replacing wrapped rows one at a time is slow.** A deletion and an insert for each of 20,000,
   from the first, take 9.6 s with the default policy.
4. **Dropping isn't "about as quick" if unseen siblings follow.** With a comment after each of 20,000
   wrapped rows, deleting them from the end takes 0.56 s, against 0.02 s with the choice off.
5. **An edit can be refused though another place would do.** If `one` is dissolved only while it has
   one child, the default policy refuses to insert x at [1] in `root(one(a))`. `:outermost` gives
   `root(one(a) x)`.
