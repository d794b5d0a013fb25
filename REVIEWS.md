# Reviews

## 2027-01-07, at 9db5f2b

### What I tried
All of it ran in a separate project that imports the package.
- 150,000 generated sources and lists of edits, through `translate` and `complete`, against a model
  written for this review. They had all six kinds of edit, all twelve policies, roles that depend on
  children, bad labels, and extreme paths and counts. Every source edit, loss and view agreed, as
  did each refusal's kind and its step or path, and nothing panicked.
- 10,000 levels of each role, and large records with a Map and a NaN as values. 100,000 levels of
  shown nodes work, and 300,000 panic. The importing project can be released.
- Long lists of edits, timed with one thing changed at a time, and the gaps that README.md and
  NOTES.md name.

I found no wrong answer and no lost node. There's one bug, in speed.

### Bug: dragging wrapped rows into a folder below them takes quadratic time
**Input.** `div` is dissolved, all else is shown, and the policy is the default. The root has n times
`div(x)`, and then `trash`. One list moves each row to the end of `trash`, from the last row to the
first:

    List.filled_by(n, i => ViewEdit<Text>.move([n - 1 - i], [n - 1 - i, i]))

**The right answer** is the translation that it gives, in about 0.2 s for 100,000 rows. The list
follows README.md's advice to append, and to take from the end, and does neither of the two things
that README.md calls slow. Each row has one sibling after it in the view and none in the source, and
each position in `trash` means just one place. Making the source edits that come back takes 0.035 s,
and so does `edited_view`.

**What it did.** `translate` took over a minute for 100,000 rows:

| Rows | As above | With `trash` before the rows | With no wrappers |
|-|-|-|-|
| 20,000 | 2.6 s | 0.03 s | 0.03 s |
| 40,000 | 11 s | 0.07 s | 0.07 s |
| 100,000 | 68 s | 0.16 s | 0.16 s |
| 150,000 | 200 s | 0.19 s | 0.14 s |

Dropping emptied wrappers avoids it, unless they hold a hidden node: 20,000 times `div(comment x)`
take 3.1 s with that choice on. It doesn't need a move, either. Deleting 20,000 wrapped rows from
the end takes 0.01 s, but 3.1 s if each deletion is followed by an update of a footer below them.

### Known gaps, for the owner to decide
README.md or NOTES.md names each of these, so I don't count them as bugs.
1. **A hidden node keeps an emptied wrapper, and the next row lands in it.** With
   `drops_emptied_wrappers`, deleting [1] from `root(a div(comment b) c)` and inserting x at [1]
   gives `root(a div(x comment) c)`. That's what the ticket complained of. If whitespace is hidden,
   as it may be in HTML, few wrappers would ever be dropped.
2. **A paste can still freeze the editor because of unseen nodes,** against NOTES.md's rule 9. With
   the default policy, pasting 100,000 rows into a root that holds only 100,000 comments takes 24 s.
   Pasting 20,000 rows beside 20,000 empty wrappers takes 12 s, if each row's child is inserted
   right after it.
3. **Replacing wrapped rows one at a time is slow.** A deletion and an insert for each of 20,000,
   from the first, take 9.6 s with the default policy.
4. **Dropping isn't "about as quick" if unseen siblings follow.** With a comment after each of 20,000
   wrapped rows, deleting them from the end takes 0.56 s, against 0.02 s with the choice off.
5. **An edit can be refused though another place would do.** If `one` is dissolved only while it has
   one child, the default policy refuses to insert x at [1] in `root(one(a))`. `:outermost` gives
   `root(one(a) x)`.

## 2027-01-07, second review, at d80d46e

### What I tried
The code is the same as above, so that bug and those gaps are still open. I looked elsewhere, mostly
from a project that imports the package.
- 10,000 editing sessions of 20 calls of `complete`, each on the source that the last one gave. Most
  values were equal by an `equals` of their own, and only an id told them apart. The very same nodes
  were in the view, hidden or lost as they should be, the added splits and joins were in README.md's
  order, and `source_paths` found each row.
- Optionals, `()`, Frozen floats and trees as values, a view of a view, a `role_of` that captures a
  Set or panics on the root, and extreme paths for `source_paths` and `get`.
- JavaScript and Wasm builds. The package's 94 tests pass in both.
- 19 kinds of long list, on 18 arrangements of wrappers and hidden nodes and under eight policies,
  each timed against just making the edits. Also long chains, and a row at each of 10,000 levels.

I found no wrong answer and no lost node. There's one more bug, again in speed.

### Bug: each move of a folder makes the next edit in it cost as much as all its rows
**Input.** `div` is dissolved, all else is shown, and the policy is the default. The root has five
threads, each with n times `div(x)`. One list adds n messages. Each is appended to the top thread,
which then moves to the bottom, as in a chat list that's kept in order of activity:

    for i in 0..n {
      edits.push(:insert([0, n + i / 5], Tree { value: ["x"] }))
      edits.push(:move([0], [4]))
    }

**The right answer** is the translation that it gives, in about 0.1 s for n = 40,000. That's what
the same edits take if all the appends come first, which gives the same source. README.md says that
an insert or a move costs time for the siblings after it, and for the places that it could mean.
Here an insert has no sibling after it and a move has four, and no position means more than two
places. Making the source edits that come back takes 0.02 s, and `edited_view` takes 0.035 s.

**What it did.** `translate` took quadratic time, and nearly three minutes for n = 40,000:

| n | As above | With the appends first | As above, with no wrappers |
|-|-|-|-|
| 10,000 | 9.9 s | 0.05 s | 0.9 s |
| 20,000 | 40 s | 0.08 s | 3.9 s |
| 40,000 | 161 s | 0.13 s | 16 s |

A shorter list shows it too: 1,000 messages into threads of 40,000 wrapped rows take 4.2 s, against
0.09 s. So does a source with only five empty threads and no wrappers, where 100,000 messages take
9 s, against 0.12 s. The moves alone are quick, and `complete` is as slow as `translate`. It differs
from the first review's bug in that it needs no wrapper, but does need a move.

### Known gaps, for the owner to decide
README.md names the limit behind each of these, so I don't count them as bugs.
1. **Looking up every row takes quadratic time.** Each call looks at the whole source, and
   `source_paths` takes one path, so README.md's advice to pass many in one list doesn't apply.
   Finding the source of each of 20,000 wrapped rows takes 24 s.
2. **"10,000 levels are tested" only holds for a native build,** which README.md doesn't say. Under
   `stet run --wasm`, 1,000 levels work and 3,000 panic. Under `--js`, 3,000 work and 10,000 panic.
