// What a float may lose. Each allowance is made from half of its digits, or from a quarter.

import ../scalar { Scalar }

// An exact type loses nothing, so it needs no probe and none of the allowances below.
pub inline fn is_exact<T: Scalar>() -> Bool { T.is_integer or T.epsilon == 0.0 }

// The relative errors that leave half of the digits right, and a quarter of them.
inline fn half_precision<T: Scalar>() -> F64 { T.epsilon.sqrt() }
inline fn quarter_precision<T: Scalar>() -> F64 { half_precision<T>().sqrt() }

// Growing or canceling by this factor costs a quarter of the digits, and twice would come to half.
// It's the most that a column may grow in elimination, and a product that loses more is noted.
pub fn notable_loss<T: Scalar>() -> F64 { 1.0 / quarter_precision<T>() }

// A number that's under this part of those it's added to loses a quarter of its digits there.
pub fn weak_ratio<T: Scalar>() -> F64 { quarter_precision<T>() }

// A shortcut may lose up to half of the digits, which one round of refinement wins back.
pub fn shortcut_tolerance<T: Scalar>() -> F64 { half_precision<T>() }

// Several rounds of refinement can win back this much more.
pub fn lenient_tolerance<T: Scalar>() -> F64 { quarter_precision<T>() }

// A product is held to a little under half, since another vector may lose more than the probes do.
pub fn product_tolerance<T: Scalar>() -> F64 { half_precision<T>() / 4.0 }

// A changed entry keeps half of the digits of the largest entry in its row.
pub fn change_tolerance<T: Scalar>() -> F64 { half_precision<T>() }
