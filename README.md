# treeview

Editable views of trees, as a Stet package. SPEC.md says what it's for.
