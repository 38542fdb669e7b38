import ../rules/helpers { cloud_at, wisp_at }

fn shadow_of(clouds: [Cloud], x: F32, height: F32 = 0) -> F32 {
  shadow(gpu.Buffer.of(clouds.map(Puff.of)), vec2(x, height))
}

test "a shadow is drawn on just the ground that's shaded, to within a plot, and not above its cloud" {
  clouds = [cloud_at(2000), cloud_at(2200), wisp_at(3000)]
  for x in 1000..4000 by 5 {
    is_shaded = cloud.is_shaded(x * meter, clouds)
    if [-20, 20].all(offset => cloud.is_shaded((x + offset) * meter, clouds) == is_shaded) {
      expect shadow_of(clouds, F32(x)) == if is_shaded { 1 } else { 0 }
    }

    expect shadow_of(clouds, F32(x), height: 640) == 0
  }
}
