import icons { Icon }

// Says why `what` can't be changed in a shift that's closed.
pub view ClosedNote(what: Str) {
  <p class="alert closed">
    <Icon name={icons.lock}/>
    "This shift is closed, since a trip to the bank has covered its bag. Its {what} can't be changed unless that trip is undone."
  </p>
}
