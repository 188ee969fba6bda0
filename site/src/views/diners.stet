// Choosing who's eating, and saying whose notes a figure goes by.
import icons { Icon }
import widgets/menus
import ../rules/advice { Basis }
import ../state/eating

// The names are beside the button and not in it, so that the open menu stays put as they're ticked.
pub view DinerPicker() {
  <div class="picker">
    <menus.Menu aria-describedby="cooking-for" popup_label="Cooking for" popup_class="diners">
      view label() {
        <Icon name={icons.users}/>"Cooking for"<Icon name={icons.chevron_down}/>
      }
      <menus.RadioItem checked={eating.diners.is_everyone()} on.click={eating.choose_everyone()}>
        "Everyone"
      </menus.RadioItem>
      <div class="people" role="group" aria-label="People">
        for name in eating.people_listed key name {
          is_eating = eating.diners.has(name)
          <menus.CheckboxItem checked={is_eating} on.click={eating.choose(name, not is_eating)}>
            {name}
          </menus.CheckboxItem>
        }
      </div>
      if eating.people_listed.is_empty() {
        <p class="muted nobody">"People are listed here once they've tasted an attempt."</p>
      }
    </menus.Menu>
    <strong id="cooking-for" role="status">{eating.cooking_for}</strong>
  </div>
}

// For a screen that has figures but no picker. `what` names those figures.
pub view DinerNotice(what: Str) {
  if not eating.diners.is_everyone() {
    <p class="for-whom">
      <Icon name={icons.users}/>
      <span>"{what} are for " <strong>{eating.cooking_for}</strong> "."</span>
    </p>
  }
}

pub view FallbackNote(basis: Basis) {
  if basis == :fallback {
    <small class="muted fallback">"Goes by everyone's notes"</small>
  }
}
