// A warning for the screens that print, since an old copy of a house may look ready when it isn't.
import ./houses
import ./rules/addresses

pub view CopyWarning(house_key: Str, address: Str) {
  live has_copy =
    houses.all.any((key, other) => key != house_key and addresses.are_same(other.address, address))

  if @has_copy {
    <p class="alert warning screen-only copy-warning">
      "Another house on this device has the same address, so this may be an old copy. The form can't tell which is newer. Check before you print."
    </p>
  }
}
