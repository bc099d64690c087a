// Why the items that are arranged are just those that she wants, once no `?` is left.
part of worksheet

proof fn wanted_items_are_known(
  items: [Item],
  known: [Item],
  mailed: Map<Text, Submission>,
  box: Mailbox,
) {
  require known == items.filter(item => item.is_known(mailed))
  require every item in known { item.mark is not :blank }
  require every item in items {
    mailed.has(item.id) == box.submissions.any(one => one.id == item.id)
  }

  claim every item in items {
    is_wanted(item, box) == (known.has(item) and item.mark is :worth(_))
  }

  claim known.count(item => item.mark is :worth(_)) == items.count(item => is_wanted(item, box))
}
