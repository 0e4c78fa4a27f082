// What follows from `calls_for`, in plainer terms.

part of adjustments

pub proof fn replaces_at_a_real_mark<Kind: Owned + Equal, Separator: Owned + Key>(
  adjuster: Adjuster<Kind, Separator>,
  made: Replacement<Separator>,
  site: Site<Kind, Separator>,
) {
  claim if adjuster.calls_for(made, site) { site.text.contains(made.mark) }

  punctuation.a_borne_mark_is_there(site.text, site.side, made.mark, adjuster.looks_past)
}

pub proof fn replaces_at_a_final_mark<Kind: Owned + Equal, Separator: Owned + Key>(
  adjuster: Adjuster<Kind, Separator>,
  site: Site<Kind, Separator>,
) {
  claim if site.side == :ends_with and adjuster.calls_for(none, site) {
    every adjustment in adjuster.adjustments {
      if adjustment.side == :ends_with
          and adjustment.kind is none
          and adjustment.separator == site.separator {
        every mark in adjustment.marks { not site.text.ends_with(mark) }
      }
    }
  }

  prove every index, adjustment in adjuster.adjustments {
    every position, mark in adjustment.marks {
      if site.side == :ends_with
          and adjustment.side == :ends_with
          and adjustment.kind is none
          and adjustment.separator == site.separator
          and site.text.ends_with(mark) {
        adjuster.applies(Choice { adjustment: index, mark: position }, site)
      }
    }
  }
}
