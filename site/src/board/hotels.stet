// The bar that chooses which hotel is shown, and adds, renames and removes them.
import icons { Icon }
import ../dialogs/asking
import ../edits
import ../focus
import ../store

pub view HotelBar() {
  <div class="hotels">
    <div class="segmented" role="group" aria-label="Shown hotel">
      for id, hotel in store.trip.hotels key id {
        <button class="small" aria-pressed={id == focus.hotel} on.click={focus.show_hotel(id)}>
          <Icon name={icons.hotel}/><span>{hotel.name}</span>
        </button>
      }
    </div>
    <div class="hotel-buttons">
      <HotelButton
        label="Add a hotel"
        icon={icons.plus}
        on.click={asking.ask(:new_hotel(focus.hotel))}
      />
      <HotelButton
        label="Rename hotel"
        icon={icons.pencil}
        on.click={asking.ask(:hotel(focus.hotel))}
      />
      <HotelButton
        label="Remove hotel"
        icon={icons.trash_2}
        disabled={store.trip.hotels.size == 1}
        on.click={edits.remove_hotel(focus.hotel)}
      />
    </div>
  </div>
}

view HotelButton(label: Str, icon: icons.Drawing, ...button) {
  <button class="ghost small" aria-label={label} ...>
    <Icon name={icon}/><span class="wide-only">{label}</span>
  </button>
}
