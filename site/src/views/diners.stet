// Choosing who's eating, and saying whose notes a figure goes by.
import icons { Icon }
import widgets/menus
import ../kitchen
import ../rules/advice { Basis }

// The names are beside the button and not in it, so that the open menu stays put as they're ticked.
pub view DinerPicker() {
  <div class="picker">
    <menus.Menu aria-describedby="cooking-for" popup_label="Cooking for" popup_class="diners">
      view label() {
        <Icon name={icons.users}/>"Cooking for"<Icon name={icons.chevron_down}/>
      }
      <menus.RadioItem checked={kitchen.diners.is_everyone()} on.click={kitchen.choose_everyone()}>
        "Everyone"
      </menus.RadioItem>
      <div class="people" role="group" aria-label="People">
        for name in kitchen.people_listed key name {
          is_eating = kitchen.diners.has(name)
          <menus.CheckboxItem checked={is_eating} on.click={kitchen.choose(name, not is_eating)}>
            {name}
          </menus.CheckboxItem>
        }
      </div>
      if kitchen.people_listed.is_empty() {
        <p class="muted nobody">"People are listed here once they've tasted an attempt."</p>
      }
    </menus.Menu>
    <strong id="cooking-for" role="status">{kitchen.cooking_for}</strong>
  </div>
}

// For a screen that has figures but no picker. `what` names those figures.
pub view DinerNotice(what: Str) {
  if not kitchen.diners.is_everyone() {
    <p class="for-whom">
      <Icon name={icons.users}/>
      <span>"{what} are for " <strong>{kitchen.cooking_for}</strong> "."</span>
    </p>
  }
}

pub view FallbackNote(basis: Basis) {
  if basis == :fallback {
    <small class="muted fallback">"Goes by everyone's notes"</small>
  }
}
