import editing { Draft }
import ./airline { Stock }

// The fields for a part's minimum and maximum stock.
pub view LimitFields(edit minimum: Draft<Stock?>, edit maximum: Draft<Stock?>) {
  <div class="field-pair">
    <label>
      "Minimum stock"
      <input inputmode="numeric" aria-describedby="minimum-hint" value={edit @minimum}/>
      <small id="minimum-hint" aria-hidden="true">
        "Owned plus bought. Leave it blank for none."
      </small>
    </label>
    <label>
      "Maximum stock"
      <input inputmode="numeric" aria-describedby="maximum-hint" value={edit @maximum}/>
      <small id="maximum-hint" aria-hidden="true">
        "Nothing is bought past it. Blank is none."
      </small>
    </label>
  </div>
}
