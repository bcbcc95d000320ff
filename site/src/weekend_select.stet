// The field that picks a weekend, in the farm's form and in the camper's.
import ../../share/calendar { Friday, weekend_name }

pub view WeekendSelect(fridays: [Friday]) {
  <div>
    <label>
      "Weekend"
      <select name="friday">
        for friday in fridays key friday {
          <option value="{friday}">{weekend_name(friday)}</option>
        }
      </select>
    </label>
  </div>
}
