// Readings and repairs are often copied in from a notebook, so each form can say when they were.
pub view WhenField(label: Str) {
  <label>
    {label}
    <input type="datetime-local" name="typed" aria-label={label}/>
    <small>"Leave this blank for just now."</small>
  </label>
}
