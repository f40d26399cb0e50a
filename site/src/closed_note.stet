import icons { Icon }
import ./wording { bag_is_covered }

// Says why `what` can't be changed in a shift that's closed.
pub view ClosedNote(what: Str) {
  <p class="alert closed">
    <Icon name={icons.lock}/>
    "This shift is closed, since {bag_is_covered}. Its {what} can't be changed unless that trip is undone."
  </p>
}
