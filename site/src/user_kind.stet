// Where each kind of user finds their fittings, and which links they have.
//
// A firefighter's home screen is their fittings, and a cutter's is the trials. A wearer who is made
// a cutter keeps their fittings, under a link of their own. `access.check_may_join` keeps them off
// other trials, so they have no form for a code, and their own trials' hang tags lead straight to
// their fittings.
import icons { Icon }
import router

pub table UserKind | runs_trials: Bool | may_join: Bool | has_fittings: Bool {
  firefighter      | false             | true           | true
  cutter           | true              | false          | false
  cutter_on_trial  | true              | false          | true
}

pub table of(is_cutter: Bool, is_on_trial: Bool) -> UserKind {
  false | _     => :firefighter
  true  | false => :cutter
  true  | true  => :cutter_on_trial
}

table Link         | label: Str    | address: Href | icon: icons.Drawing {
  fittings_at_home | "My fittings" | "/"           | icons.shirt
  trials           | "Trials"      | "/"           | icons.shirt
  fittings         | "My fittings" | "/fittings"   | icons.ruler
  people           | "People"      | "/people"     | icons.users
  account          | "Account"     | "/account"    | icons.key_round
}

table links_for(kind: UserKind) -> List<Link> {
  :firefighter     => [:fittings_at_home, :account]
  :cutter          => [:trials, :people, :account]
  :cutter_on_trial => [:trials, :fittings, :people, :account]
}

// The link that a screen is under. `section` is the first part of its address.
table link_over(kind: UserKind, section: Str) -> Link {
  _                | "people"   => :people
  _                | "account"  => :account
  :firefighter     | _          => :fittings_at_home
  :cutter_on_trial | "fittings" => :fittings
  _                | _          => :trials
}

pub view Links(kind: UserKind) {
  live current = link_over(kind, router.segments().first() else "")

  <nav>
    for link in links_for(kind) {
      <a href={link.address} aria-current={if link == @current { "page" }}>
        <Icon name={link.icon}/>{link.label}
      </a>
    }
  </nav>
}
