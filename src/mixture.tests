import ./fixtures { is_near, usual_settings }

fn wants(need: F64, reads_per_ul: F64, left: Volume = 20) -> Ingredient {
  Ingredient { need, reads_per_ul, left }
}

test "volumes follow need over yield, with the smallest at the pipette's minimum" {
  mixture =
    for_grouping([wants(1000.0, 500.0), wants(2000.0, 500.0), wants(1000.0, 100.0)], usual_settings)
  expect mixture.volumes == [1, 2, 5]
  expect mixture.depth == 4000 and is_near(mixture.shares[1], 0.5)
}

test "a sample that's all but finished doesn't drain the other tubes" {
  mixture = for_grouping([wants(1.0, 100.0), wants(2000.0, 100.0)], usual_settings)
  expect mixture.volumes == [1, 10] and mixture.depth == 2200
}

test "a whole tube is used if the pool wouldn't fit in a run otherwise" {
  mixture = for_grouping([wants(1.0, 100.0), wants(9500.0, 100.0)], usual_settings)
  expect mixture.volumes == [1, 20] and mixture.fits_in_run(usual_settings)
}

test "a strong library at the minimum can crowd out a weak one" {
  expect not for_grouping([wants(10.0, 1000.0), wants(5000.0, 10.0)], usual_settings)
    .fits_in_run(usual_settings)
}

test "a mixture that needs more reads than an Int holds just doesn't fit in a run" {
  ingredients = [wants(10.0, each(1e20, 1e200)), wants(5000.0, each(1.0, 1e-200))]
  expect not for_grouping(ingredients, usual_settings).fits_in_run(usual_settings)
  expect not for_pipetting(ingredients, usual_settings).fits_in_run(usual_settings)
}

test "a tube that holds just the minimum gives all of it" {
  expect for_grouping([wants(500.0, 3.0, left: 1)], usual_settings).volumes == [1]
}

test "the ratios are kept when a whole tube is used" {
  ingredients = [wants(1.0, 100.0), wants(2000.0, 100.0), wants(7500.0, 100.0)]
  expect for_grouping(ingredients, usual_settings).volumes == [1, 5.33, 20]
}

test "a volume is rounded to the nearest hundredth" {
  expect for_grouping([wants(3000.0, 500.0), wants(5000.0, 500.0)], usual_settings).volumes
    == [1, 1.67]
}

fn in_steps_of(volume_step: VolumeStep) -> Settings { Settings { ..usual_settings, volume_step } }

test "a volume is rounded to the nearest step, and only once" {
  (need, hundredths) = each((1347.0, 130), (1351.0, 140), (1249.0, 120), (1250.0, 130))
  mixture = for_grouping([wants(1000.0, 1.0), wants(need, 1.0)], in_steps_of(0.1))
  expect mixture.volumes == [1, Microliters.units(hundredths)]
}

test "the shares and the depth go by the rounded volumes" {
  mixture = for_grouping([wants(1000.0, 1.0), wants(1200.0, 1.0)], in_steps_of(0.5))
  expect mixture == Mixture { volumes: [1, 1], shares: [0.5, 0.5], depth: 2400 }
}

test "a volume whose nearest step is below the minimum gets the next, and the others follow" {
  expect for_grouping([wants(1000.0, 1.0), wants(3000.0, 1.0)], in_steps_of(0.3)).volumes
    == [1.2, 3.6]
}

test "a volume whose nearest step is more than its tube holds gets the one before" {
  ingredients = [wants(1.0, 100.0), wants(9300.0, 100.0, left: 19.9)]
  expect for_grouping(ingredients, in_steps_of(0.5)).volumes == [1, 19.5]
}
