import editing { Draft }
import ./airline { Stock }

// The fields for a part's minimum and maximum stock.
pub view LimitFields(edit minimum: Draft<Stock?>, edit maximum: Draft<Stock?>) {
  <div class="field-pair">
    <div>
      <label>
        "Minimum stock"
        <input inputmode="numeric" aria-describedby="minimum-hint" value={edit @minimum}/>
        <small id="minimum-hint" aria-hidden="true">"Owned plus bought, or blank for none."</small>
      </label>
    </div>
    <div>
      <label>
        "Maximum stock"
        <input inputmode="numeric" aria-describedby="maximum-hint" value={edit @maximum}/>
        <small id="maximum-hint" aria-hidden="true">"Owned plus bought, or blank for none."</small>
      </label>
    </div>
  </div>
}
