// A listing's fields, as a neighbor adds it or a moderator corrects it.
import editing { Draft }
import ../../share/trades { Trade }
import ../../src/businesses { Details }
import ./layout { Field }

pub view DetailsFields(edit details: Draft<Details>) {
  <Field label="Business name" value={edit @details.name} required autocomplete="off"/>
  <div>
    <label>
      "Trade"
      <select value={edit @details.trade} required>
        <option value="">"Choose one"</option>
        for trade in Trade.all { <option value={trade.name}>{trade.label}</option> }
      </select>
    </label>
  </div>
  <Field label="Phone (optional)" type="tel" value={edit @details.phone} autocomplete="off"/>
  <div>
    <label>"What they do (optional)" <textarea value={edit @details.about}></textarea></label>
  </div>
}
