import ../rules/air_account { Share }

// The whole tankful as one bar, divided by where the air is now.
pub view AirBar(shares: List<Share>) {
  <div class="air" role="group" aria-label="Where the air is, in liters at the surface">
    <div class="bar">
      for share in shares {
        <i class="in-{share.place.name}" style.flex-grow={share.liters}></i>
      }
    </div>
    <dl>
      for share in shares {
        <div class="in-{share.place.name}">
          <dt>{share.place.label}</dt><dd>"{share.liters} L"</dd>
        </div>
      }
    </dl>
  </div>
}
