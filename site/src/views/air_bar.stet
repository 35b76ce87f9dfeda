import ../rules/air_account { Share }

const title: Literal = "Where the air is, in liters at surface pressure"

// The whole tankful as one bar, divided by where the air is now.
pub view AirBar(shares: List<Share>) {
  <div class="air" role="group" tabindex="0" aria-label={title} data-tip={title}>
    <div class="bar">
      for share in shares {
        <i class="in-{share.place.name}" style.flex-grow={share.liters}></i>
      }
    </div>
    <dl>
      for share in shares {
        <div class="in-{share.place.name}">
          <dt>{share.place.label}</dt><dd>"{share.liters} L"</dd>
        </div>
      }
    </dl>
  </div>
}
