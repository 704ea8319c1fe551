// Nodes that fall silent, and are lost or come back.
import server/scenarios { DiskFault, kill, move_clock, set_disk_fault, start, wait }
import ./steps {
  check_in, drain, health, is_drained, operator, pass_without_b1, placement, set_up_pair,
  with_server,
}

with scenarios

test "a silent node's copy is rebuilt after the grace period, and is spare if it comes back" {
  with_server(() => {
    set_up_pair()
    pass_without_b1(120)
    expect health("b1") == "silent" and placement("s") == "a1 kept, b1 kept"
    pass_without_b1(10)
    expect health("b1") == "lost" and placement("s") == "a1 kept, b1 missing, c1 fetching"

    _ = check_in("c1", ["s"])
    expect check_in("b1", ["s"]).json_at("drop") == `["s"]`
    expect health("b1") == "up"
  })
}

test "a lost node that comes back in time saves the transfer" {
  with_server(() => {
    set_up_pair()
    pass_without_b1(130)
    expect check_in("b1", ["s"]).json_at("drop") == "[]"
    expect check_in("c1", []).json_at("fetch") == "[]"
    expect placement("s") == "a1 kept, b1 kept"
  })
}

test "a lost node can be removed, along with the memory of its copies" {
  with_server(() => {
    set_up_pair()
    drain("b1")
    pass_without_b1(130)
    expect not is_drained("b1")
    expect operator().delete("/nodes/b1").status() == 204
    expect placement("s") == "a1 kept, c1 fetching"
  })
}

// ## Trouble at the service

type Outage = restart | date_jump | full_disk

test "the service's own troubles don't count against a node" {
  with_server(() => {
    set_up_pair()
    match each(Outage.all) {
      :restart => {
        kill()
        wait(1h)
        start([])
      }
      :date_jump => move_clock(1h)
      :full_disk => {
        set_disk_fault(:full)
        wait(3m)
        set_disk_fault(:ok)
      }
    }

    pass_without_b1(20)
    expect placement("s") == "a1 kept, b1 kept"
    pass_without_b1(120)
    expect health("b1") == "lost"
  })
}

test "a node isn't lost for check-ins that the service couldn't save" {
  with_server(() => {
    set_up_pair()
    set_disk_fault(:full)
    for _ in 0..11 {
      wait(10.5s)
      expect check_in("b1", ["s"]).status() == 507
    }

    set_disk_fault(:ok)
    wait(10s)
    expect placement("s") == "a1 missing, b1 kept"
  })
}

test "however long the service's disk fails for, a node that keeps calling isn't lost" {
  with_server(() => {
    set_up_pair()
    set_disk_fault(each(DiskFault.full, DiskFault.error))
    for _ in 0..each(1..=26) {
      wait(10s)
      expect check_in("b1", ["s"]).status() >= 500
    }

    wait(5s)
    set_disk_fault(:ok)
    wait(10s)
    expect health("b1") != "lost"
  })
}
