import ./pooling { pool_panel }
import ./securing
import ./sheet { Percent }

test "a chance that's looked up is the one that the package is credited with" (
  experts: [(Percent, [Percent?; max_actions]); 3],
  packages: [Package],
) {
  pooled = pool_panel(experts) else panic("there are experts")
  table = chance_table(pooled)
  for package in packages + [0, 0x00ff, 0xff00, 0xffff] {
    expect table.chance_in(package)
      == securing.credit(pooled, package, :gain_less_loss).chance.as_chance().units
  }
}
