// The deals that go ahead of their companies, and taking them back if the companies don't follow.
import ./customers { Companies, Deal, Deals }
import ./journal { Handover }
import ./plan { Move }
import ./world { World }

spec fn describes(handover: Handover, deal: Deal, move: Move) -> Bool {
  is_company_moving = any company in move.family.companies {
    company.id == deal.company and company.owner != move.to
  }

  (handover.deal, handover.from, handover.to) == (deal.id, deal.owner, move.to)
    and handover.company == if is_company_moving { deal.company } else { none }
}

// There's a handover for each deal that the move gives a new owner, and for no other.
pub spec fn are_for(handovers: [Handover], move: Move) -> Bool {
  (every handover in handovers {
    any deal in move.family.open_deals { deal.owner != move.to and describes(handover, deal, move) }
  })
    and every deal in move.family.open_deals {
      deal.owner == move.to or any handover in handovers { handover.deal == deal.id }
    }
}

pub fn of(move: Move) -> List<Handover> {
  claim are_for(result, move)

  moving = Set.of(
    move.family.companies.filter(company => company.owner != move.to).map(company => company.id)
  )
  move.family.open_deals.filter(deal => deal.owner != move.to).map(deal => Handover {
    deal: deal.id,
    from: deal.owner,
    to: move.to,
    company: if moving.has(deal.company) { deal.company } else { none },
  })
}

// The deal went ahead. Nobody has since given it to a third rep, or moved its company after it.
spec fn is_stranded(deal: Deal, handover: Handover, companies: Companies?) -> Bool {
  handover.deal == deal.id
    and deal.owner == handover.to
    and not (companies is some(known) and any company in known.listed() {
      handover.company == company.id and company.owner == handover.to
    })
}

// Each stranded deal is back with the rep who had it, and nothing else in the file has changed.
pub spec fn are_taken_back(
  now: Deals,
  was: Deals,
  handovers: [Handover],
  companies: Companies?,
) -> Bool {
  now.differs_only_in_owners(was) and every at, deal in was.listed() {
    owner = now.listed()[at].owner
    if handovers.any(handover => is_stranded(deal, handover, companies)) {
      any handover in handovers {
        is_stranded(deal, handover, companies) and owner == handover.from
      }
    } else {
      owner == deal.owner
    }
  }
}

fn should_return(handover: Handover, companies: Companies?, deals: Deals) -> Bool {
  claim every deal in deals.listed() {
    if deal.id == handover.deal { result == is_stranded(deal, handover, companies) }
  }

  has_followed = handover.company is some(id)
    and companies is some(known)
    and known.get(id)?.owner == handover.to
  deals.owner_of(handover.deal) == handover.to and not has_followed
}

// `companies` is none if that file can't be read, and then no company counts as having followed.
pub fn take_back(take deals: Deals, handovers: [Handover], companies: Companies?) -> Deals {
  claim are_taken_back(result, old deals, handovers, companies)

  returning = handovers.filter(handover => should_return(handover, companies, deals))
  owners = Map.of(returning, handover => (handover.deal, handover.from))
  prove every deal in deals.listed() {
    every handover in handovers {
      if is_stranded(deal, handover, companies) { returning.has(handover) and owners.has(deal.id) }
    }
  }

  prove every deal in deals.listed() {
    if owners.get(deal.id) is some(owner) {
      any handover in handovers {
        is_stranded(deal, handover, companies) and owner == handover.from
      }
    }
  }

  deals.set_owners(owners)
  deals
}

// If nobody edits the files in between, half a move that's taken back leaves every deal as it was.
pub proof fn taking_back_undoes(
  move: Move,
  start: World,
  handovers: [Handover],
  halfway: Deals,
  end: Deals,
) {
  require customers.is_family(move.family, start.companies, start.deals), are_for(handovers, move)
  require world.has_given_deals(halfway, start, move.family.top, move.to)
  require are_taken_back(end, halfway, handovers, start.companies)
  claim end.listed() == start.deals.listed()

  spec was = start.deals.listed()
  customers.deals_stay(halfway, start.deals)
  customers.deals_stay(end, halfway)
  customers.family_has_deals(move.family, start.companies, start.deals)
  customers.ids_are_unique(start.companies, start.deals)
  prove every at, deal in was { end.listed()[at] == deal } by {
    spec went = halfway.listed()[at]
    prove every handover in handovers {
      if handover.deal == deal.id {
        describes(handover, deal, move) and move.family.open_deals.has(deal)
      }
    }

    prove if went.owner != deal.owner { move.family.open_deals.has(deal) }
    prove every handover in handovers {
      if handover.deal == deal.id and went.owner == move.to {
        is_stranded(went, handover, start.companies)
      }
    }

    prove end.listed()[at].owner == deal.owner
  }
}
