// The lemmas about adding up groups.
part of groups

// The purchase's money in some classes can be added up by their groups.
pub proof fn sum_by_class(
  groups: Map<Text, Group>,
  held: [Exposure],
  bought: [Exposure],
  is_counted: fn(Str) -> Bool,
) {
  require are_groups_of(groups, :class, held, bought)
  claim groups.entry_list()
      .sum(entry => if is_counted(entry.key) { entry.value.bought_per_cent } else { 0 })
    == grains_in_classes(bought, is_counted)

  sum_by_names(groups.keys(), bought, is_counted)
  prove every exposure in bought { has_group(bought, :class, exposure.asset.class) }
  prove every exposure in bought { groups.keys().has(exposure.asset.class) }
  prove grains_in_classes(bought, class => groups.keys().has(class) and is_counted(class))
    == grains_in_classes(bought, is_counted)
  prove every entry in groups.entry_list() {
    entry.value.bought_per_cent == grains_in_group(bought, :class, entry.key)
  }

  prove groups.entry_list()
      .sum(entry => if is_counted(entry.key) { entry.value.bought_per_cent } else { 0 })
    == groups.entry_list().sum(entry => if is_counted(entry.key) {
      grains_in_group(bought, :class, entry.key)
    } else {
      0
    })
}

proof fn sum_by_names(classes: [Text], exposures: [Exposure], is_counted: fn(Str) -> Bool) {
  require classes.all_distinct(class => class)
  claim classes.sum(class => if is_counted(class) {
    grains_in_group(exposures, :class, class)
  } else {
    0
  }) == grains_in_classes(exposures, class => classes.has(class) and is_counted(class))

  if classes.size > 0 {
    sum_by_names(classes[..classes.size - 1], exposures, is_counted)
  }
}
