// One labeled figure, for a <dl>.
pub view Reading(label: Str, value: Str, ...div) {<div ...><dt>{label}</dt><dd>{value}</dd></div>}
