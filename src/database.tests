// The rules that Postgres checks at each commit. approvals.tests and payments.tests have the rest.
import keys
import sql
import server/db
import server/scenarios
import server/test_db
import ./bills
import ./main
import ./testing/calls { Check, parts_in, pay, reject_bill }
import ./testing/drafts { february_estimate, january_estimate, notice }
import ./testing/server {
  add_depot, add_metered_depot, at_headquarters, fake_keys, hire, is_refused, manager,
}

with scenarios
with Keys, keys.KeyChecks = fake_keys()

data Written {
  building_id: Int = 1,
  utility_id: Int = 1,
  issued_day: Int = 3,
  cancels: Int = 1,
  status: bills.Status = :pending,
  total: Int = 0,
}

fn Written.is_refused(self) -> Bool {
  is_refused([
    """
      insert into bill (
        building_id, utility_id, number, issued_on, is_correction, cancels, total, status, entered_by)
      values (
        {@building_id}, {@utility_id}, 'x', date '2026-01-31' + {@issued_day}::integer, false,
        array[{@cancels}::bigint], {@total}, {@status}, 1)
      """,
  ])
}

test "a bill is entered as pending, adds up, and cancels only its own utility's earlier bills" {
  at_headquarters(() => {
    _ = january_estimate().enter()
    add_depot()
    for wrong in [
      Written { building_id: 2 },
      Written { utility_id: 2 },
      Written { issued_day: 2 },
      Written { cancels: 99 },
      Written { status: :approved },
      Written { total: 1 },
    ] {
      expect wrong.is_refused()
    }

    expect not Written {}.is_refused()
  })
}

test "a line is only added to a pending bill of its meter's building" {
  at_headquarters(() => {
    _ = (january_estimate().enter(), february_estimate().enter(), reject_bill(2))
    _ = add_metered_depot()
    for (bill_id, meter_id, is_wrong) in [(1, 2, true), (2, 1, true), (1, 1, false)] {
      expect is_wrong == is_refused([
        """
          insert into line (bill_id, meter_id, kind, first_day, last_day, is_estimated, amount)
          values ({bill_id}, {meter_id}, 'tax', '2026-01-01', '2026-01-01', false, 0)
          """,
      ])
    }
  })
}

test "neither a bill nor a line is ever deleted" {
  at_headquarters(() => {
    _ = notice("05-01", [january_estimate().enter()]).enter()
    expect is_refused(["delete from line"]) and is_refused(["delete from bill where id = 2"])
  })
}

test "an approval is a manager's" {
  at_headquarters(() => {
    _ = (january_estimate().enter(), hire("cal", "clerk"))
    for (account_id, is_wrong) in [(2, true), (1, false)] {
      expect is_wrong == is_refused([
        "update bill set status = 'approved', decided_by = {account_id}",
        "update line set stands = true",
      ])
    }
  })
}

test "a payment from before there were settlements keeps its reference, and can be drawn on" {
  saved: Sql = """
    insert into building (name) values ('HQ');
    insert into utility (name) values ('Power');
    begin;
    insert into bill (
      building_id, utility_id, number, issued_on, is_correction, cancels, total, entered_by)
    values (1, 1, 'x', '2026-01-31', false, array[]::bigint[], 0, 1);
    commit;
    update bill set status = 'approved', decided_by = 1;
    insert into payment (bill_id, amount, paid_on, reference, entered_by)
    values (1, 30.01, '2026-02-01', 'check 1', 1)
    """
  test_db.run(main.main, Migrations.steps[..21], inserts: [saved], () => {
    expect manager().get("/bills/1/payments").json_at("items")
      == `[{"id":1,"bill_id":1,"amount":30.01,"paid_on":"2026-02-01","reference":"check 1","entered_by":1}]`
    expect pay(1, 5, "check 1").text_at("code") == "already_entered"
    expect parts_in(Check { amount: -30.01 }.send()) == ["1: -30.01"]
  })
}
