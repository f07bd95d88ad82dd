// A heading with a count, over a list of words. The children are the list's items.
pub view WordList(title: Str, count: Int, children: view(), when_empty: Str = "", ...section) {
  <section ...>
    <h3>"{title} " <span class="count">{count}</span></h3>
    if count == 0 { <p class="aside">{when_empty}</p> } else { <ul class="words">children()</ul> }
  </section>
}
